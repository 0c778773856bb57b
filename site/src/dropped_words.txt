AFFAIR
BEEF
FEUD
JINX
JINXED
LAGER
LAMENT
LONELY
TIPSY
UNWED
VEAL
WINE
