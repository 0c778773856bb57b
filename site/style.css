@import "stet/look";

/* Several screens use these. */
@import "./styles/board.css";
@import "./styles/panel.css";
@import "./styles/parts.css";
@import "./styles/playback.css";

/* Each of these is for one screen. */
@import "./styles/welcome.css";
@import "./styles/tracing.css";
@import "./styles/designing.css";
@import "./styles/hunt.css";
@import "./styles/report.css";

@palette { color: #9a3412; gray: warm }

:root {
  color-scheme: light;
  --font-heading: "Iowan Old Style", "Palatino Linotype", Palatino, Georgia, "Liberation Serif", serif;
  --font-size: 15px;
  --radius: 10px;
  --silk: #0b3b37;
  --paper: #fff8ec;
  --cream: #f7ead2;
  --tan: #c98a4b;
  --henna: #b04a12;
  --dark-henna: #5c1d08;
  --darkest-henna: #3a0c06;
  --ink: #3a1405;
  --glow: #fffbe0;
  --glow-edge: #e08a00;
  --gold: #ffc93c;
  --teal: #0c7a70;
  --pink: #d6166b;
  --dark-pink: #6d0a36;
  --pale-pink: #fde3ec;
  --secondary: light-dark(#f7e8cc, #3a2c1e);
  --accent: light-dark(var(--cream), #3a2c1e);
  --muted: light-dark(var(--cream), #3a2c1e);
}

body {
  background: radial-gradient(circle at 35% 50%, #17635a, var(--silk) 55%, #072724) fixed var(--silk);
}

.screen {
  display: grid;
  grid-template-columns: minmax(0, 1fr) 28.5rem;
  gap: 1.5rem;
  max-width: 78rem;
  height: 100dvh;
  margin: auto;
  padding: 0 1.5rem;
  background: none;
  outline: none;
}

.toasts { --toasts-inset: auto auto 1rem 1rem }

/* On a narrow screen, the card goes under the hand. */
@media (max-width: 860px) {
  .screen { grid-template-columns: minmax(0, 1fr); gap: 0; align-content: start; height: auto; padding: 0 0 1rem }
  .stage { height: min(135vw, 72dvh) }
  .panel { max-height: none; margin: 0 0.6rem; padding: 1.4rem }
  .welcome h1 { font-size: 2.3rem }
}
