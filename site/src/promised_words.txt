ABLE ACHE ACID ACRE AFAR AGED AHOY AIDE AIRY AJAR AKIN ALAS ALLY ALOE ALSO ALTO ALUM AMEN AMID ANEW
APEX AQUA ARCH AREA ARIA ARID ARMY ARTS ATOM AUNT AURA AUTO AVID AWAY AXIS AXLE BABY BACK BAIL BAIT
BAKE BALD BALE BALL BALM BAND BANG BANK BARD BARE BARK BARN BASE BASH BASK BATH BEAD BEAK BEAM BEAN
BEAR BEAT BEAU BEEF BEEN BEES BEET BELL BELT BEND BEST BIAS BIKE BILL BIND BIRD BITE BLEW BLIP BLOT
BLOW BLUE BLUR BOAR BOAT BODY BOIL BOLD BOLT BOND BONE BOOK BOOM BOON BOOT BORN BOSS BOTH BOWL BRAN
BREW BRIM BROW BUCK BUDS BULB BULK BULL BUMP BUNK BUOY BURN BUSH BUSY BUZZ CAFE CAGE CAKE CALF CALL
CALM CAME CAMP CANE CAPE CARD CARE CARP CART CASE CASH CAST CAVE CHAI CHAP CHAT CHEF CHEW CHIN CHIP
CHOP CITY CLAD CLAM CLAN CLAP CLAW CLAY CLIP CLUB CLUE COAL COAT COAX CODE COIL COIN COLD COLT COMB
COME CONE COOK COOL COPE COPY CORD CORE CORK CORN COST COVE COZY CRAB CREW CRIB CROP CROW CUBE CUFF
CURB CURD CURE CURL CUTE CYAN CZAR DAME DAMP DARE DARK DARN DART DASH DATA DATE DAWN DAYS DAZE DEAL
DEAN DEAR DECK DEED DEEP DEER DEFT DEMO DENT DESK DEWY DHOW DIAL DICE DIET DIME DINE DISH DIVA DIVE
DOCK DOER DOJO DOLL DOME DONE DOOR DOSE DOTE DOVE DOWN DOZE DRAB DRAW DREW DRIP DROP DRUM DUAL DUCK
DUEL DUET DUKE DUNE DUSK DUST DUTY DYED EACH EARL EARN EASE EAST EASY ECHO EDDY EDGE EDIT EGGS ELMS
ELSE ENVY EPIC ETCH EVEN EVER EWER EXAM EXIT EXPO EYES FACE FACT FADE FAIR FALL FAME FARE FARM FAST
FATE FAWN FEAR FEAT FEED FEEL FERN FEUD FIFE FIGS FILE FILL FILM FIND FINE FIRE FIRM FISH FIVE FIZZ
FLAG FLAP FLAT FLAX FLEW FLEX FLIP FLOW FLUX FOAM FOIL FOLD FOLK FOND FONT FOOD FOOL FOOT FORD FORK
FORM FORT FOUR FOXY FREE FRET FROG FROM FUEL FULL FUND FUSE FUZZ GAIN GAIT GALA GALE GAME GATE GAVE
GAZE GEAR GEMS GHEE GIFT GILD GILL GIRL GIVE GLAD GLEE GLEN GLOW GLUE GOAL GOAT GOLD GOLF GONE GONG
GOOD GOWN GRAB GRAM GRAY GREW GRID GRIN GRIP GROW GULF GULL GURU GUSH GUST HAIL HAIR HALF HALL HALO
HALT HAND HANG HARD HARE HARP HAWK HAZE HAZY HEAD HEAL HEAP HEAR HEAT HEEL HEIR HELD HELM HELP HEMP
HERB HERD HERE HERO HIDE HIGH HIKE HILL HINT HIRE HIVE HOAX HOLD HOLE HOLY HOME HOOD HOOF HOOK HOOP
HOPE HORN HOST HOUR HOWL HUES HUGE HUGS HULL HUNT HUSH HUSK HYMN IBEX IBIS ICED ICON IDEA IDLE IDLY
IDOL INCH INKS INKY INTO IOTA IRIS IRON ISLE ITCH ITEM JACK JADE JAMB JAMS JARS JAVA JAWS JAYS JAZZ
JEEP JEST JETS JIBE JIGS JINX JIVE JOBS JOGS JOIN JOKE JOLT JOTS JOYS JUDO JUGS JUMP JURY JUST JUTE
KALE KEEL KEEN KEEP KELP KEPT KEYS KICK KIDS KILN KILO KILT KIND KING KISS KITE KITH KIWI KNEE KNEW
KNIT KNOB KNOT KNOW KOHL LACE LACY LADY LAID LAIR LAKE LAMB LAMP LAND LANE LARK LASH LAST LATE LAVA
LAWN LAZY LEAD LEAF LEAK LEAN LEAP LEEK LEFT LEND LENS LEVY LIFE LIFT LIKE LILY LIMB LIME LINE LINK
LION LIPS LIST LIVE LOAD LOAF LOAN LOCK LOFT LOGO LONE LONG LOOK LOOM LOOP LORD LORE LOSE LOST LOUD
LOVE LUCK LULL LURE LUSH LUTE LYNX LYRE MACE MADE MAID MAIL MAIN MAKE MALE MALL MALT MAMA MANE MANY
MARE MARK MASH MASK MAST MATE MAZE MEAD MEAL MEAN MEEK MEET MELT MEMO MEND MENU MEOW MERE MESA MESH
MILD MILE MILK MILL MIME MIND MINE MINT MIST MOAT MODE MOLE MONK MOOD MOON MOOR MORE MOSS MOST MOTH
MOVE MUCH MULE MUSE MUSK MUST MUTE MYNA MYTH NAAN NAIL NAME NAPE NAVY NEAR NEAT NECK NEED NEON NEST
NEWS NEWT NEXT NICE NIGH NINE NODE NODS NONE NOOK NOON NORM NOSE NOTE NOUN NOVA NUMB NUTS OAKS OARS
OATH OATS OBEY OBOE ODDS ODES OHMS OILS OILY OKAY OKRA OMEN OMIT ONCE ONLY ONTO ONYX OOZE OPAL OPEN
OPUS ORAL ORBS ORCA ORYX OUCH OURS OVAL OVEN OVER OWED OWLS OXEN PACE PACK PACT PAGE PAID PAIL PAIR
PALE PALM PANE PAPA PARK PART PASS PAST PATH PAVE PEAK PEAL PEAR PEAS PECK PEEK PEEL PEER PERK PICK
PIER PILE PINE PINK PIPE PLAN PLAY PLEA PLOT PLOW PLOY PLUM PLUS POEM POET POLE POLO POND PONY POOL
PORE PORT POSE POSH POST POSY POUR PRAY PRIM PROP PROW PUFF PUJA PULL PULP PUMA PURE PURR PUSH QUAD
QUAY QUID QUIP QUIT QUIZ RACE RACK RAFT RAGA RAIL RAIN RAJA RAKE RAMP RANG RANI RANK RAPT RARE RASH
RATE RAYS READ REAL REAM REAP REED REEF REEL REIN RELY RENT REST RHEA RICE RICH RIDE RIND RING RIPE
RISE RISK RITE ROAD ROAM ROAR ROBE ROCK RODE ROLE ROLL ROMP ROOF ROOK ROOM ROOT ROPE ROSE ROSY ROTI
ROVE RUBY RUFF RUGS RULE RUNE RUNG RUSE RUSH RUST SAFE SAGA SAGE SAID SAIL SAKE SALE SALT SAME SAND
SANE SANG SARI SASH SAVE SCAN SEAL SEAM SEAS SEAT SEED SEEK SEEM SEEN SELF SELL SEND SENT SEWN SHAH
SHED SHIP SHOE SHOP SHOW SHUT SIDE SIFT SIGH SIGN SILK SILO SING SINK SITE SIZE SKEW SKID SKIM SKIN
SKIP SLAB SLED SLIM SLIP SLOE SLOT SLOW SNAP SNOW SNUG SOAK SOAP SOAR SOCK SODA SOFA SOFT SOIL SOLD
SOLE SOLO SOME SONG SOON SORT SOUL SOUP SOUR SOWN SPAN SPIN SPOT SPRY SPUN SPUR STAR STAY STEM STEP
STEW STIR STOP SUCH SUIT SUNG SURE SURF SWAN SWAP SWAY SWIM SYNC TACO TACT TAIL TAKE TALE TALK TALL
TAME TANK TAPE TAPS TARO TART TASK TAXI TEAK TEAL TEAM TEAR TEAS TELL TEND TENT TERM TERN TEST TEXT
THAN THAT THAW THEM THEN THEY THIN THIS TICK TIDE TIDY TIED TIER TILE TILL TILT TIME TINT TINY TOAD
TOFU TOGA TOLD TONE TOOK TOOL TOSS TOUR TOWN TOYS TRAM TRAY TREE TREK TRIM TRIO TRIP TROT TRUE TUBA
TUBE TUCK TUFT TUNA TUNE TURF TURN TUSK TWIG TWIN TYPE UNDO UNIT UNTO UPON URGE URNS USED USER VAIN
VALE VANE VARY VASE VAST VEAL VEER VEIL VEIN VENT VERB VERY VEST VETO VIAL VIBE VIEW VINE VISA VOID
VOLE VOLT VOTE VOWS WADE WAFT WAGE WAIT WAKE WALK WALL WAND WANT WARD WARM WARN WARP WARY WASH WASP
WATT WAVE WAVY WAXY WAYS WEAR WEDS WEEK WEFT WELL WENT WEST WHAT WHEN WHEY WHIM WHIZ WICK WIDE WIFE
WILD WILL WILY WIND WINE WING WINK WIPE WIRE WISE WISH WISP WITH WOKE WOLF WOOD WOOF WOOL WORD WORE
WORK WORN WOVE WRAP WREN YAKS YAMS YARD YARN YAWN YEAR YELL YELP YETI YEWS YOGA YOGI YOKE YOLK YORE
YOUR YULE YURT ZANY ZAPS ZEAL ZERO ZEST ZINC ZING ZIPS ZONE ZOOM ZOOS

ABIDE ABODE ABOUT ABOVE ACORN ACTOR ADAPT ADEPT ADMIT ADOBE ADOPT ADORE ADORN ADULT AFTER AGAIN
AGATE AGENT AGILE AGLOW AGREE AHEAD AISLE ALARM ALBUM ALDER ALERT ALGAE ALIAS ALIBI ALIEN ALIGN
ALIKE ALIVE ALLEY ALLOW ALLOY ALOFT ALOHA ALONE ALONG ALOUD ALPHA ALTAR ALTER AMASS AMAZE AMBER
AMBLE AMEND AMITY AMONG AMPLE AMUSE ANGEL ANGLE ANISE ANKLE ANNEX ANVIL APART APHID APPLE APPLY
APRON ARBOR ARDOR ARENA ARGUE ARISE ARMOR AROMA ARRAY ARROW ASHEN ASIDE ASKEW ASPEN ASSET ASTER
ATLAS ATOLL ATTIC AUDIO AUNTS AVAIL AVERT AVIAN AVOID AWAIT AWAKE AWARD AWARE AWASH AWOKE AXIOM
AZURE BADGE BAGEL BAKER BALMY BANJO BARGE BARON BASIL BASIN BATCH BATHE BATIK BATON BAYOU BEACH
BEADS BEARD BEECH BEGAN BEGIN BEING BELLE BELLS BELOW BENCH BERRY BERYL BEZEL BHAJI BIJOU BINDI
BIRCH BIRTH BISON BLACK BLADE BLANK BLAZE BLEND BLESS BLIMP BLINK BLISS BLITZ BLOCK BLOOM BLUSH
BOARD BOAST BONUS BOOST BOOTH BOUGH BOUND BOWER BOXER BRACE BRAID BRAIN BRAND BRASS BRAVE BRAVO
BREAD BREAK BRIAR BRICK BRIDE BRIEF BRINE BRING BRISK BROAD BROOK BROOM BROTH BROWN BRUSH BUDDY
BUGLE BUILD BUNCH BUNNY BURST BUYER CABIN CABLE CACAO CADET CAIRN CAMEL CAMEO CANAL CANDY CANOE
CAPER CARAT CARGO CAROL CARRY CARVE CATCH CATER CAUSE CEDAR CELLO CHAIN CHAIR CHALK CHAMP CHANT
CHARM CHART CHASE CHEEK CHEER CHESS CHEST CHICK CHIEF CHILD CHILI CHIME CHINA CHIRP CHIVE CHOIR
CHORD CIDER CINCH CIVIC CIVIL CLAIM CLASP CLASS CLEAN CLEAR CLERK CLIFF CLIMB CLING CLOAK CLOCK
CLOSE CLOTH CLOUD CLOVE CLOWN COACH COAST COBRA COCOA COLOR COMET COMFY COMIC COMMA CONCH CORAL
COUCH COUNT COURT COVER COYLY CRAFT CRANE CRATE CRAVE CRAZY CREAM CREEK CREPE CREST CRISP CROSS
CROWD CROWN CRUMB CRUSH CRUST CUBIC CUMIN CUPID CURIO CURLY CURRY CURVE CYCLE DAILY DAIRY DAISY
DANCE DANDY DAZED DEBUT DECOR DECOY DEITY DELAY DELTA DENIM DEPOT DEPTH DERBY DIARY DIGIT DIMLY
DINER DINGO DISCO DITTO DITTY DIVAN DIVER DIZZY DODGE DOUGH DOVES DOWEL DOZEN DRAFT DRAIN DRAKE
DRAMA DRAPE DRAWN DREAM DRESS DRIED DRIFT DRILL DRINK DRIVE DRONE DRUMS DRYAD DUNES DUSKY DWARF
DWELL EAGER EAGLE EARLY EARTH EASEL EATEN EAVES EBONY EDGED EGRET EIGHT EJECT ELATE ELBOW ELDER
ELECT ELEGY ELFIN ELITE ELOPE ELVES EMAIL EMBED EMBER EMCEE EMERY EMOJI EMPTY ENACT ENDOW ENJOY
ENTER ENTRY ENVOY EPOCH EQUAL EQUIP ERASE ESSAY ETHER ETHIC ETHOS EVADE EVENT EVERY EVOKE EXACT
EXALT EXCEL EXIST EXTOL EXTRA EXULT FABLE FACET FAINT FAIRY FAITH FAMED FANCY FAUNA FAVOR FEAST
FENCE FERNS FERRY FETCH FEVER FIBER FIELD FIERY FIFTH FIFTY FINAL FINCH FIRST FIXED FIZZY FJORD
FLAIR FLAKE FLAME FLASH FLASK FLEET FLICK FLING FLINT FLIRT FLOAT FLOCK FLOOD FLOOR FLORA FLOUR
FLOWN FLUFF FLUID FLUSH FLUTE FOAMY FOCAL FOCUS FOGGY FOLIO FOLLY FORAY FORCE FORGE FORTH FORTY
FORUM FOUND FOXES FOYER FRAME FRANK FRESH FRILL FROCK FROND FRONT FROST FROTH FROZE FRUIT FUDGE
FULLY FUNNY FURRY FUZZY GABLE GAILY GAMMA GAUGE GAUZE GAVEL GAZED GECKO GEESE GENIE GENRE GHOST
GIANT GIDDY GIFTS GIVEN GIVER GIZMO GLADE GLASS GLAZE GLEAM GLEAN GLIDE GLINT GLOBE GLORY GLOSS
GLOVE GLYPH GNOME GOING GOOSE GORGE GOURD GRACE GRADE GRAIN GRAND GRANT GRAPE GRAPH GRASP GRASS
GRAVY GRAZE GREAT GREEN GREET GRILL GROOM GROUP GROVE GROWN GUARD GUAVA GUESS GUEST GUIDE GUILD
GUISE GULLY GUSTO HABIT HAIKU HAIRY HALVA HALVE HANDS HANDY HAPPY HARDY HASTE HATCH HAVEN HAZEL
HEARD HEART HEATH HEAVY HEDGE HEFTY HELIX HELLO HENCE HENNA HERBS HERON HILLY HINGE HIPPO HITCH
HOBBY HOIST HOLLY HOMEY HONEY HONOR HOPED HORSE HOTEL HOUND HOUSE HOVER HUMAN HUMID HUMOR HUNCH
HURRY HUSKY HUTCH HYDRA HYENA HYMNS ICILY ICING IDEAL IDIOM IDYLL IGLOO IMAGE IMBUE IMPLY INBOX
INDEX INDIE INFER INGOT INKED INLAY INLET INNER INPUT INTRO IRONY ISLET ISSUE ITCHY IVIED IVORY
JADED JAMBS JAUNT JAZZY JEANS JELLY JETTY JEWEL JIFFY JOINT JOIST JOKER JOKES JOLLY JOUST JUDGE
JUICE JUICY JULEP JUMBO JUMPY JUROR KAPOK KAPPA KARAT KARMA KAYAK KAZOO KEBAB KETCH KHAKI KINDS
KIOSK KITES KITTY KNACK KNEAD KNEEL KNELT KNIFE KNOCK KNOLL KNOTS KNOWN KOALA KORMA KRILL KUDOS
KULFI KURTA LABEL LABOR LACED LADEN LADLE LAGER LAKES LAMPS LANCE LANKY LAPEL LAPIS LARCH LARGE
LASER LASSI LASSO LATCH LATER LATHE LATTE LAUGH LAYER LEAFY LEARN LEASE LEAST LEAVE LEDGE LEGAL
LEMON LEMUR LEVEL LEVER LIGHT LILAC LIMIT LINEN LITHE LIVEN LLAMA LOBBY LOCAL LODGE LOFTY LOGIC
LOOSE LOTUS LOVED LOVER LOWER LOYAL LUCID LUCKY LUNAR LUNCH LURCH LYRIC MACAW MADAM MAGIC MAGMA
MAIZE MAJOR MAKER MAMBO MANGO MANOR MAPLE MARCH MARRY MARSH MASON MATCH MAUVE MAXIM MAYBE MAYOR
MAZES MEDAL MEDIA MELON MERCY MERGE MERIT MERRY METAL METER MIDST MIGHT MILKY MIMIC MINOR MINTY
MINUS MIRTH MISTY MIXED MIXER MOCHA MODEL MOIST MOLAR MONEY MONTH MOOSE MORAL MOSSY MOTIF MOTOR
MOTTO MOUND MOUNT MOUSE MOUTH MOVIE MUDDY MULCH MURAL MUSIC MUSKY MYRRH NACHO NADIR NAIAD NAIVE
NAMED NAMES NANNY NATAL NAVAL NAVEL NEIGH NERVE NEVER NEWER NEWLY NEXUS NICHE NIECE NIFTY NIGHT
NINJA NINTH NOBLE NOBLY NOISE NOMAD NORTH NOTCH NOTED NOVEL NUDGE NURSE NUTTY NYLON NYMPH OAKEN
OASIS OATHS OCCUR OCEAN OCHRE OCTET ODDLY OFFER OFTEN OILED OKAPI OLDEN OLIVE OMEGA ONION ONSET
OOMPH OPALS OPERA OPTIC ORBIT ORDER ORGAN OSIER OTHER OTTER OUGHT OUNCE OUTDO OUTER OVALS OVERT
OWING OWLET OWNER OXBOW OXIDE OZONE PADDY PAINT PALMS PANDA PANEL PANSY PAPER PARKA PARTY PASTA
PASTE PATCH PATIO PAUSE PEACE PEACH PEARL PECAN PEDAL PENNY PEONY PERCH PERKY PETAL PHASE PHLOX
PHONE PHOTO PIANO PIECE PILAF PILOT PINCH PIPER PIQUE PITCH PIVOT PIXEL PIXIE PIZZA PLACE PLAID
PLAIN PLAIT PLANE PLANK PLANT PLATE PLAZA PLEAT PLUCK PLUMB PLUME PLUMP PLUSH POEMS POINT POISE
POLAR POLKA POOCH POPPY PORCH POUCH POUND POWER PRANK PRAWN PRESS PRICE PRIDE PRIME PRINT PRISM
PRIZE PROSE PROUD PROVE PROXY PRUNE PSALM PULSE PUNCH PUPIL PUPPY PUREE PURSE QUACK QUAIL QUAKE
QUALM QUART QUEEN QUELL QUERY QUEST QUEUE QUICK QUIET QUILL QUILT QUIRK QUITE QUOTA QUOTE RADAR
RADIO RAINY RAISE RAITA RAJAH RALLY RANCH RANGE RAPID RATIO RAVEN RAYON RAZOR REACH REACT READY
REALM REBEL RECAP REGAL REIGN RELAX RELAY RELIC REMIX RENEW REPAY REPLY RESIN REVEL RHINO RHYME
RIDER RIDGE RIGHT RINGS RINSE RIPEN RISEN RIVAL RIVER ROAST ROBIN ROBOT ROCKY RODEO ROOMY ROOST
ROSES ROUGE ROUGH ROUND ROUSE ROUTE ROVER ROWAN ROYAL RUDDY RUGBY RULER RUMBA RUPEE RURAL RUSTY
SABLE SAFER SAINT SALAD SALON SALSA SALTY SALVE SAMBA SANDY SAPPY SATIN SAUCE SAUNA SAVOR SAVVY
SCALE SCARF SCENE SCENT SCONE SCOOP SCOPE SCORE SCOUT SCRUB SEDAN SEDGE SEEDS SEIZE SENSE SEPAL
SEPIA SERVE SEVEN SHADE SHADY SHAKE SHALE SHALL SHAPE SHARE SHARK SHARP SHAWL SHEAF SHEEN SHEEP
SHEER SHEET SHELF SHELL SHIFT SHINE SHINY SHIRE SHIRT SHOAL SHONE SHORE SHORT SHOUT SHOWN SHOWY
SHRUB SHYLY SIGHT SIGMA SILKY SILLY SINCE SIREN SITAR SIXTH SIXTY SKATE SKEIN SKIES SKIFF SKILL
SKIRT SLATE SLEEK SLEEP SLICE SLIDE SLOPE SLOTH SLYLY SMALL SMART SMILE SMOKE SNACK SNAIL SNAKE
SNEAK SNOWY SOLAR SOLID SOLVE SONAR SONGS SONIC SOUND SOUTH SPACE SPADE SPARE SPARK SPEAK SPEAR
SPEED SPELL SPEND SPICE SPICY SPILL SPINE SPIRE SPOKE SPOON SPORT SPRAY SPREE SPRIG SQUAD SQUID
STACK STAFF STAGE STAIN STAIR STALK STAMP STAND STARE STARS START STATE STEAM STEED STEEL STEEP
STEER STEMS STICK STILL STOCK STOLE STONE STOOD STOOL STORE STORK STORM STORY STOUT STOVE STRAW
STRAY STRUM STUDY STYLE SUAVE SUEDE SUGAR SUITE SUMAC SUNNY SUPER SURGE SUSHI SWAIN SWAMI SWARM
SWEEP SWEET SWELL SWEPT SWIFT SWING SWIRL SWISH SWOON SWOOP SWORD SWORN SYRUP TABBY TABLA TABLE
TAFFY TAKEN TALES TALLY TALON TANGO TANGY TANSY TAPER TAPIR TASTE TASTY TAWNY TEACH TEASE TEDDY
TEMPO TENOR TENTH THANK THEIR THEME THERE THESE THICK THING THINK THIRD THORN THOSE THREE THREW
THUMB THYME TIARA TIDAL TIGER TIGHT TIKKA TIMER TIMID TINGE TIPSY TITAN TITLE TOAST TODAY TOKEN
TONIC TOOTH TOPAZ TOPIC TORCH TOTAL TOTEM TOUCH TOUGH TOWEL TOWER TRACE TRACK TRADE TRAIL TRAIN
TRAIT TREAD TREAT TREES TREND TRIAL TRIBE TRICK TRILL TROOP TROUT TROVE TRUCE TRUCK TRULY TRUNK
TRUST TRUTH TRYST TULIP TULLE TUNED TUNIC TUTOR TWANG TWEAK TWEED TWEET TWICE TWINE TWIRL TWIST
TYING ULTRA UMBER UMBRA UNCLE UNCUT UNDER UNIFY UNION UNITE UNITY UNLIT UNTIE UNTIL UNWED UNZIP
UPEND UPPER URBAN URGED USAGE USHER USING USUAL UTTER VAGUE VALET VALID VALOR VALUE VALVE VAPOR
VAULT VEILS VENUE VERGE VERSE VERVE VEXED VICAR VIDEO VIGIL VIGOR VILLA VINES VINYL VIOLA VIPER
VISIT VISOR VISTA VITAL VIVID VIXEN VOCAL VOGUE VOICE VOUCH VOWED VOWEL WAFER WAGON WAIST WAIVE
WAKEN WALTZ WATCH WATER WAVED WAVES WAXEN WEARY WEAVE WEDGE WEIGH WHALE WHARF WHEAT WHEEL WHERE
WHICH WHILE WHIRL WHISK WHITE WHOLE WHORL WIDEN WIDTH WIELD WINDY WINGS WISER WISPY WITTY WOKEN
WOMAN WOMEN WOODS WOOED WORDS WORLD WORTH WOULD WOUND WOVEN WRIST WRITE WROTE WRYLY XENON XYLEM
YACHT YARNS YEARN YEARS YEAST YIELD YODEL YOKEL YOLKS YOUNG YOURS YOUTH YUCCA YUMMY ZEBRA ZESTY
ZILCH ZIPPY ZONAL ZONES

ABOARD ABOUND ABROAD ABSORB ACACIA ACCENT ACCEPT ACCORD ACROSS ACTION ACTIVE ADJOIN ADJUST ADMIRE
ADORED ADRIFT ADVENT ADVICE AERIAL AFFAIR AFFIRM AFFORD AFGHAN AFLOAT AFRESH AGENDA AGREED AKIMBO
ALCOVE ALLURE ALMOND ALMOST ALPACA ALPINE ALUMNI ALWAYS AMAZED AMOUNT AMULET AMUSED ANCHOR ANIMAL
ANKLET ANNUAL ANOINT ANSWER ANTHEM ANTLER ANYHOW ANYONE ANYWAY APIARY APPEAL APPEAR ARCADE ARCHED
ARCHER ARDENT ARISEN ARMADA ARMFUL AROUND ARRIVE ARTFUL ARTIST ASCEND ASHORE ASHRAM ASLEEP ASPECT
ASPIRE ASSIST ASSURE ASTRAL ASTUTE ATRIUM ATTACH ATTAIN ATTEND ATTIRE ATTUNE AUBURN AUGUST AUNTIE
AURORA AUTHOR AUTUMN AVATAR AVENUE AVIARY AVOWAL AWAKEN AWHILE AWNING AZALEA BACKUP BADGER BAKERY
BALLAD BALLET BALSAM BAMBOO BANANA BANGLE BANNER BANTER BANYAN BAOBAB BARBER BARLEY BARREL BASALT
BASKET BATTER BAUBLE BAZAAR BEACON BEADED BEAKER BEAUTY BEAVER BECKON BECOME BEETLE BEFORE BEHALF
BEHAVE BEHIND BEHOLD BELIEF BELONG BESIDE BESTOW BETTER BEWARE BEYOND BILLOW BINARY BISHOP BLAZER
BLITHE BLONDE BLOUSE BOBBIN BODICE BOLDLY BONBON BONNET BONSAI BORDER BORROW BOTANY BOTTLE BOUNCE
BOUNTY BOVINE BOXFUL BRANCH BREATH BREEZE BREEZY BRIDAL BRIDGE BRIGHT BROKEN BRONZE BROOCH BROWSE
BRUNCH BUBBLE BUCKET BUCKLE BUDGET BUFFET BUNDLE BURROW BUSHEL BUSTLE BUTLER BUTTER BUTTON BUZZER
BYGONE CACTUS CALICO CALLER CALMLY CAMERA CAMPUS CANARY CANDLE CANOPY CANVAS CANYON CARAFE CAREER
CARESS CARPET CARROT CASHEW CASTLE CASUAL CATTLE CAUGHT CAVERN CAVIAR CELERY CELLAR CEMENT CENTER
CEREAL CHANCE CHANGE CHAPEL CHARGE CHEEKY CHEERS CHEERY CHEESE CHERRY CHERUB CHISEL CHOICE CHOOSE
CHORAL CHORUS CHOSEN CHROME CICADA CINDER CINEMA CIPHER CIRCLE CIRCUS CITRON CITRUS CLEVER CLINIC
CLOSER CLOTHE CLOUDY CLOVER COARSE COBALT COBWEB COCOON COFFEE COLLAR COLONY COLUMN COMEDY COMELY
COMING COMMON CONDOR CONVOY COOKIE COPPER CORNER COSMIC COSMOS COTTON COUPLE COURSE COUSIN COYOTE
CRADLE CRAFTY CRAYON CREAMY CREATE CREDIT CROCUS CRUISE CRUNCH CUCKOO CUDDLE CUPOLA CURFEW CURLED
CURTSY CUSTOM CUTLET CYGNET CYMBAL DAHLIA DAINTY DAMASK DAMSEL DANCER DAPPER DAPPLE DARING DARKEN
DAZZLE DEARLY DEBATE DECADE DECENT DECIDE DEDUCE DEEPEN DEEPLY DEFEND DEFTLY DEGREE DELUXE DEMURE
DENOTE DEPART DEPEND DESERT DESIGN DESIRE DETAIL DETECT DETOUR DEVOTE DEVOUT DIADEM DIGEST DIMPLE
DINGHY DINNER DIRECT DIVINE DOCTOR DOLLAR DOMAIN DOMINO DONKEY DOODLE DOTING DOUBLE DRAGON DRAWER
DREAMY DRIVER DROWSY DUPLEX DURING DUSTER DYNAMO EARFUL EARNED EARTHY EASILY EATERY ECHOED ECHOES
ECLAIR EDITOR EFFECT EFFORT EIGHTH EIGHTY EITHER ELATED ELEVEN ELIXIR EMBARK EMBLEM EMBODY EMBOSS
EMERGE EMPIRE EMPLOY ENABLE ENAMEL ENCORE ENDEAR ENDING ENDURE ENERGY ENFOLD ENGAGE ENGINE ENIGMA
ENJOIN ENOUGH ENRICH ENSIGN ENSURE ENTICE ENTIRE ENTITY ENVIED EQUITY ERMINE ERRAND ESCAPE ESCORT
ESTATE ESTEEM ETCHED ETHICS EVENLY EVOLVE EXCEED EXCITE EXCUSE EXHALE EXHORT EXOTIC EXPAND EXPECT
EXPERT EXPORT EXTEND EXTENT EYEFUL EYELET EYELID FABLED FABRIC FACADE FACTOR FAIRLY FALCON FALLEN
FAMILY FAMOUS FARMER FATHER FATHOM FAUCET FELINE FELLOW FENNEL FERRET FERVOR FIANCE FIDDLE FIESTA
FIGURE FILTER FINALE FINELY FINERY FINGER FINISH FIRMLY FIXATE FIZZLE FLAUNT FLAVOR FLAXEN FLEECE
FLIGHT FLORAL FLORET FLOWER FLUENT FLUFFY FLURRY FLYING FOLDED FOLLOW FONDLY FONDUE FORAGE FOREST
FORGET FORMAL FOSSIL FOSTER FOURTH FREELY FREEZE FRENZY FRESCO FRIEND FRIEZE FRINGE FROLIC FROSTY
FROZEN FRUGAL FRUITY FUSION FUTURE GADGET GAIETY GALAXY GALLEY GALLON GALLOP GALORE GAMBIT GAMBOL
GARAGE GARDEN GARLIC GARNET GATHER GAZEBO GAZING GENIAL GENIUS GENTLE GENTLY GERBIL GEYSER GHAZAL
GIFTED GIGGLE GILDED GINGER GINKGO GIVING GLADLY GLANCE GLAZED GLIDER GLOBAL GLOSSY GOBLET GOBLIN
GOLDEN GOPHER GOSPEL GOSSIP GRACED GRASSY GRAVEL GRAZED GREENS GROTTO GROUND GROWTH GUESTS GUITAR
GURGLE HAMLET HAMMER HAMPER HANDLE HANGAR HAPPEN HARBOR HARDLY HARKEN HAUNCH HAZARD HAZILY HEALTH
HEARTH HEARTY HEAVEN HEIGHT HELIUM HELMET HELPER HERALD HERBAL HEREBY HERMIT HEROIC HEYDAY HICCUP
HIDDEN HIGHER HIKING HINTED HOLDER HOLLOW HOMAGE HOMELY HONEST HOORAY HOPING HORNET HOSTEL HOURLY
HUBBUB HUDDLE HUGELY HUGGED HUMANE HUMBLE HUMMUS HUNGER HUNTER HURDLE HURRAH HURRAY HUSHED HUSTLE
HYBRID HYMNAL HYPHEN HYSSOP ICEBOX ICICLE ICONIC IDEALS IGNITE IGUANA IMBIBE IMMUNE IMPACT IMPALA
IMPART IMPISH IMPORT INCOME INDEED INDIGO INDOOR INFANT INFORM INFUSE INHALE INKJET INKPOT INLAID
INLAND INMOST INNATE INSECT INSIDE INSIST INTACT INTEND INTENT INVENT INVEST INVITE INVOKE INWARD
IODINE IRONIC ISLAND ITALIC ITSELF JACKAL JACKET JAGUAR JALEBI JARFUL JARGON JASPER JAUNTY JERSEY
JESTER JEWELS JIGSAW JINGLE JINXED JOCKEY JOGGER JOINED JOKING JOSTLE JOTTED JOVIAL JOYFUL JOYOUS
JUDGED JUGGLE JUICER JUJUBE JUMBLE JUMPER JUNGLE JUNIOR JUNKET JURIST JUSTLY KAFTAN KARATE KEENLY
KEEPER KENNEL KERNEL KETTLE KEYPAD KHAKIS KIDNEY KIMCHI KIMONO KINDER KINDLE KINDLY KINGLY KIPPER
KISMET KISSED KISSES KITTEN KNIGHT KNOTTY KOSHER LACING LADDER LADIES LAGOON LAMBDA LAMENT LASTLY
LATELY LATEST LATHER LAUREL LAVISH LAWFUL LAWYER LAYOUT LAZILY LAZULI LEADER LEAGUE LEAVES LEEWAY
LEGACY LEGEND LEGUME LEMONY LENGTH LENTIL LESSON LETTER LICHEN LIKELY LIKING LILACS LILIES LIMBER
LIMPID LINDEN LINEAR LINGER LINING LINKED LINNET LIQUID LISTEN LITANY LITTLE LIVELY LIVING LIZARD
LOCALE LOCKET LOCUST LODGER LOFTED LOGJAM LONELY LONGER LOOSEN LOQUAT LOTION LOUDLY LOUNGE LOVELY
LOVERS LOVING LOWEST LUMBER LUPINE LUSHLY LUSTER LUXURY LYCHEE LYRICS MADRAS MAGNET MAGPIE MAHOUT
MAIDEN MAINLY MAKEUP MALLET MALLOW MAMMAL MANAGE MANNER MANTLE MANTRA MANUAL MARBLE MARGIN MARINA
MARINE MARKED MARKET MARMOT MAROON MARROW MARVEL MASALA MASCOT MASQUE MASTER MATRIX MATTER MATURE
MAYHEM MEADOW MEDIAN MEDIUM MEDLEY MEHNDI MELLOW MELODY MEMBER MEMOIR MEMORY MENTOR MERGER MERINO
MERLIN METEOR METHOD METTLE MIDDAY MIDDLE MIDWAY MIGHTY MILDLY MILLET MIMOSA MINGLE MINNOW MINUET
MINUTE MIRAGE MIRROR MISFIT MITTEN MIXING MODERN MODEST MODULE MOHAIR MOMENT MONKEY MORALE MORROW
MORSEL MOSAIC MOSQUE MOSTLY MOTHER MOTION MOTIVE MOUSSE MOVING MUFFIN MURMUR MUSCLE MUSEUM MUSING
MUSLIN MUTUAL MYRIAD MYRTLE MYSELF MYSTIC MYTHIC NAMELY NAPKIN NARROW NATION NATIVE NATURE NEARBY
NEARLY NEATLY NEBULA NECTAR NEEDLE NEPHEW NESTLE NETTLE NEWEST NIBBLE NICELY NICKEL NIMBLE NIMBUS
NINETY NOBODY NOODLE NORMAL NOTICE NOTIFY NOTION NOUGAT NOVICE NOZZLE NUANCE NUGGET NUMBER NUTMEG
NUZZLE OBJECT OBLIGE OBLONG OBTAIN OCCUPY OCELOT OCTAVE ODDITY OFFICE OFFSET OLDEST OLIVES OMELET
ONIONS ONLINE ONWARD OPAQUE OPENED OPENLY OPTION ORACLE ORANGE ORATOR ORCHID ORDAIN ORIENT ORIGIN
ORIOLE ORNATE OSPREY OUTFIT OUTING OUTLAW OUTLET OUTPUT OUTRUN OUTSET OUTWIT OVERDO OVERLY OWLISH
OXYGEN OYSTER PACKET PADDLE PAGODA PAJAMA PALACE PALATE PALLET PANEER PANTRY PAPAYA PARADE PARCEL
PARDON PARENT PARISH PARKAS PARLOR PARROT PARTLY PASTEL PASTRY PATENT PATINA PATROL PATRON PAWPAW
PEACHY PEANUT PEARLS PEARLY PEBBLE PENCIL PEOPLE PEPPER PERIOD PERMIT PERSON PETALS PETITE PEWTER
PHRASE PICKET PICKLE PICNIC PIGEON PILLAR PILLOW PIRATE PISTON PLACID PLANET PLAQUE PLAYER PLEASE
PLEDGE PLENTY PLOVER PLURAL POCKET PODIUM POETIC POETRY POISED POLISH POLITE POLLEN POMELO POMPOM
PONCHO PONDER POODLE POPLAR PORTAL PORTER POSTER POTATO POTION POTTER POWDER PRAISE PRANCE PRAYER
PREFER PRETTY PRIEST PRIMAL PRINCE PRIZED PROFIT PROMPT PROPER PROVEN PUBLIC PUDDLE PUFFIN PULLEY
PUNDIT PUPPET PURELY PURIFY PURPLE PURSUE PUZZLE PYTHON QUAINT QUARRY QUARTZ QUASAR QUAVER QUEENS
QUENCH QUICHE QUILLS QUINCE QUINOA QUIRKY QUIVER QUORUM QUOTES RABBIT RACKET RADIAL RADISH RADIUS
RAFFIA RAFFLE RAFTER RAGOUT RAISIN RAJAHS RAMBLE RANDOM RANGER RAPIDS RARELY RARITY RASCAL RATHER
RATTAN RATTLE RAVINE READER REALLY REASON RECALL RECENT RECIPE RECITE RECKON RECORD REDEEM REFINE
REFORM REFUGE REGALE REGARD REGENT REGION REHASH REJOIN RELATE RELIEF RELISH REMAIN REMARK REMEDY
REMIND REMOTE RENDER RENOWN REPAIR REPAST REPEAT REPOSE RESCUE RESIDE RESORT RESULT RETELL RETURN
REVEAL REVERE REVIEW REVIVE REWARD RHYMES RHYTHM RIBBON RICHES RICHLY RIDDLE RIPPLE RISING RITUAL
RIVALS ROBUST ROCKET ROCOCO RODENT ROMPER ROSARY ROSIER ROSTER ROTATE RUBIES RUDDER RUFFLE RUGGED
RUMBLE RUNNER RUNWAY RUSSET RUSTIC RUSTLE SACHET SACRED SADDLE SAFARI SAFELY SAFETY SAILOR SALAAM
SALMON SALUTE SAMOSA SAMPLE SANDAL SARONG SAUCER SAVORY SAYING SCARAB SCENIC SCHEME SCHOOL SCRIBE
SCRIPT SCROLL SCULPT SEABED SEALED SEARCH SEASON SECOND SECRET SECURE SEDATE SEEKER SEESAW SELECT
SENIOR SENSOR SEQUEL SEQUIN SERAPH SERENE SERIAL SERMON SESAME SETTLE SHADOW SHAKEN SHANTY SHAPED
SHARED SHEIKH SHELVE SHERRY SHIELD SHIVER SHOULD SHOVEL SHOWER SHRIMP SHRINE SHRUBS SIENNA SIERRA
SIESTA SIGNAL SIGNET SILENT SILKEN SILVER SIMMER SIMPLE SIMPLY SINGER SINGLE SISTER SIZZLE SKETCH
SKYWAY SLEEPY SLEEVE SLEIGH SLIGHT SMILED SMILES SMOOTH SMUDGE SNAZZY SNEEZE SNOOZE SNUGLY SOCCER
SOCIAL SOCKET SOFTEN SOFTLY SOIREE SOLACE SOLEMN SONATA SONNET SOOTHE SORBET SORREL SOURCE SPARKS
SPEECH SPHERE SPHINX SPICES SPIDER SPIRAL SPIRIT SPLASH SPOKEN SPONGE SPOUSE SPRANG SPREAD SPRING
SPRINT SPRITE SPROUT SPRUCE SQUARE SQUASH SQUEAK SQUIRE STABLE STANZA STAPLE STARRY STATUE STEADY
STITCH STOLEN STORMY STRAND STREAM STREET STRIDE STRING STRIPE STRIVE STROLL STRONG STUDIO STURDY
STYLUS SUBTLE SUBURB SUBWAY SUDDEN SUGARY SUITOR SULTAN SUMMER SUMMIT SUMMON SUNDAE SUNLIT SUNSET
SUPERB SUPPER SUPPLE SUPPLY SURELY SURVEY SWATHE SWEETS SWERVE SWIRLS SWITCH SWIVEL SYLVAN SYMBOL
SYNTAX SYRUPY SYSTEM TABLET TACKLE TAHINI TAILOR TALENT TAMALE TANDEM TANGLE TARGET TARIFF TARTAN
TASSEL TATTOO TAVERN TEACUP TEAPOT TEASER TEMPER TEMPLE TENANT TENDER TENNIS THANKS THATCH THEORY
THIRTY THORNY THOUGH THREAD THRICE THRIFT THRILL THRIVE THRONE THRONG THRUSH TICKET TICKLE TIDBIT
TIMBER TIMELY TINKER TINSEL TIPTOE TISSUE TOFFEE TOGGLE TOMATO TONGUE TOPPLE TOUCAN TOWARD TRADER
TRANCE TRAVEL TREATY TREBLE TREMOR TRENDY TRIBAL TRICKY TRIFLE TRIPLE TRIVIA TROPHY TROPIC TROUGH
TROWEL TRUSTY TULIPS TUMBLE TUNDRA TUNING TUNNEL TURBAN TURKEY TURNIP TURRET TURTLE TUXEDO TWELVE
TWENTY TWIRLS UMPIRE UNBIND UNBOLT UNCLES UNCOIL UNCORK UNDONE UNEVEN UNFOLD UNFURL UNHOOK UNIQUE
UNISON UNITED UNLACE UNLESS UNLIKE UNLOCK UNPACK UNREAD UNROLL UNSAID UNSEEN UNSUNG UNTIED UNTOLD
UNUSED UNVEIL UNWIND UNWRAP UPBEAT UPDATE UPHILL UPHOLD UPKEEP UPLAND UPLIFT UPROAR UPROOT UPSHOT
UPSIDE UPTOWN UPTURN UPWARD URBANE URCHIN URGENT USEFUL USHERS UTMOST UTOPIA VACANT VACUUM VALISE
VALLEY VALUED VANISH VANITY VARIED VASTLY VECTOR VEILED VELLUM VELVET VENDOR VENEER VERBAL VERIFY
VERITY VERNAL VERSES VERSUS VERTEX VESSEL VIABLE VICTOR VIEWER VIOLET VIOLIN VIRTUE VISAGE VISION
VISUAL VIZIER VOICED VOLLEY VOLUME VORTEX VOTIVE VOWING VOYAGE WADDLE WAFFLE WAITER WALKER WALLET
WALNUT WALRUS WANDER WARBLE WARDEN WARMER WARMLY WARMTH WASABI WASHER WATERS WAVING WAXING WEALTH
WEASEL WEAVER WEDDED WEEKLY WEIGHT WHIMSY WHINNY WHOLLY WICKER WICKET WIDELY WIGGLE WILDLY WILLOW
WINDOW WINGED WINNER WINTER WINTRY WISDOM WISELY WISHED WISHES WITHIN WIZARD WOBBLE WOMBAT WONDER
WOODEN WOOING WOOLEN WOOLLY WORKER WORTHY WREATH WRISTS WRITER YACHTS YARROW YEARLY YELLOW YIELDS
YIPPEE YOGURT YONDER YOUTHS YUCCAS ZEBRAS ZENITH ZEPHYR ZEROES ZIGZAG ZINNIA ZIPPER ZIRCON ZITHER
ZODIAC ZONING ZOOMED
