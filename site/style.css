@import "stet/look";
@import "./styles/board.css";

@palette { color: #9a3412; gray: warm }

:root {
  color-scheme: light;
  --font-heading: "Iowan Old Style", "Palatino Linotype", Palatino, Georgia, "Liberation Serif", serif;
  --radius: 10px;
  --silk: #0b3b37;
  --paper: #fff8ec;
  --gold: #ffc93c;
  --teal: #0c7a70;
  --pink: #d6166b;
}

body {
  background: radial-gradient(circle at 35% 50%, #17635a, var(--silk) 55%, #072724) fixed;
}

.screen {
  display: grid;
  grid-template-columns: minmax(0, 1fr) 27rem;
  gap: 1.5rem;
  max-width: 78rem;
  height: 100dvh;
  margin: auto;
  padding: 0 1.5rem;
}
