/* The hand. All of its henna is drawn in currentColor, which darkens with --stain. */
.stage { min-height: 0; padding-top: 0.75rem }

.board {
  display: block;
  width: 100%;
  height: 100%;
  color: color-mix(in oklab, var(--henna), #2a0806 calc(var(--stain) * 100%));
  stroke-linecap: round;
  stroke-linejoin: round;
  user-select: none;
  -webkit-tap-highlight-color: transparent;
}

.shading { fill: none; stroke: #b9713d; opacity: 0.13 }

.ornaments { fill: none; stroke: currentColor; stroke-width: 1.8 }
.ornaments .solid { fill: currentColor }
.ornaments .wash { fill: currentColor; fill-opacity: 0.2 }
.ornaments .dotted { stroke-width: 4; stroke-dasharray: 0 9 }

.bangles { fill: none; stroke-width: 14 }
.bangles .gold { stroke: #e2a72e }
.bangles .red { stroke: #a5122f }
.bangles .gems { stroke: #fff3cf; stroke-width: 6; stroke-dasharray: 0 14 }

.touches { fill: none; stroke: currentColor; stroke-width: 3.4; stroke-dasharray: 0 5.6 }
.stem { fill: none; stroke: currentColor; stroke-width: 19 }
.stem.is-bare { stroke-width: 11; opacity: 0.75 }

.bead circle { fill: currentColor; stroke: currentColor; stroke-width: 2; transition: fill 0.2s, scale 0.2s }
.bead text { fill: #fff1d9; font: 700 22px var(--font-heading); text-anchor: middle }
.bead.is-bare circle { fill: #f9dcb8; scale: 0.74; stroke-width: 3.5 }
.bead.is-offered circle { fill: var(--glow); scale: 0.88; stroke: var(--glow-edge); stroke-width: 3.5; filter: drop-shadow(0 0 5px #fff) }
.bead.is-unread circle { fill: #f3cfa4 }
.bead.is-unread text { fill: currentColor; opacity: 0.35 }
.bead.is-name circle { fill: var(--gold) }
.bead.is-name text { fill: var(--ink) }
.bead.is-decoy circle { fill: var(--teal) }
.bead.is-repeat circle { fill: var(--pink) }
.bead:is(.is-opening, .is-detour) circle { fill: var(--teal); stroke: none }
.bead:is(.is-opening, .is-detour) .frame { fill: #fff; stroke: var(--teal); stroke-width: 2.5 }
.bead.is-opening .frame { fill: var(--teal); stroke: #fff; stroke-width: 4 }

.trail { fill: none; stroke-width: 10 }
.trail.is-name { stroke: var(--gold); filter: drop-shadow(0 0 1.5px var(--ink)) }
.trail.is-decoy { stroke: var(--teal); stroke-width: 8 }
.trail.is-repeat { stroke: var(--pink) }

/* While one copy is picked out, the others are pale, with thin and broken lines. */
.has-picked-copy .bead.is-repeat circle { fill: #f9c4d8; stroke: var(--pink); stroke-dasharray: 4 5 }
.has-picked-copy .bead.is-repeat text { fill: var(--dark-pink) }
.has-picked-copy .trail.is-repeat { stroke: #f08ab4; stroke-width: 5; stroke-dasharray: 1 7 }
.has-picked-copy .trail.is-decoy { opacity: 0.25 }
.bead.is-picked_copy circle { fill: var(--dark-pink); stroke: #fff; stroke-width: 3 }
.trail.is-picked_copy { stroke: var(--dark-pink); stroke-width: 13; filter: drop-shadow(0 0 2px #fff) drop-shadow(0 0 1px #fff) }
.place circle { fill: #fff; stroke: var(--dark-pink); stroke-width: 1.5 }
.place text { fill: var(--dark-pink); font: 700 17px var(--font-sans); letter-spacing: -1px; text-anchor: middle }

.bead-button { fill: transparent; cursor: pointer; outline: none }
.bead-button:focus-visible { stroke: var(--teal); stroke-width: 4 }

.selection { fill: none; stroke: #fffdf5; stroke-width: 52; filter: drop-shadow(0 0 3px var(--teal)) }
.vine-button { fill: none; stroke: #fff; stroke-width: 48; stroke-opacity: 0; cursor: pointer; outline: none }
.vine-button:focus-visible { stroke: var(--teal); stroke-opacity: 0.35 }

@media (hover: hover) {
  .bead-button:hover { stroke: var(--teal); stroke-width: 4 }
  .vine-button[aria-pressed="false"]:hover { stroke-opacity: 0.25 }
}

.groom { transition: translate 80ms ease-out; filter: drop-shadow(0 2px 3px #0008) }
.groom circle { fill: none; stroke: #fff; stroke-width: 5 }
.groom .turban { fill: #c2123c; stroke: #fff; stroke-width: 2 }
.groom .folds { fill: none; stroke: var(--gold); stroke-width: 2 }
.groom .plume { fill: #fff }
.groom .jewel { fill: var(--gold); stroke-width: 1.5 }

@media (prefers-reduced-motion: reduce) {
  .groom, .bead circle { transition: none }
}
