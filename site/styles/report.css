.report { gap: 0.6rem; padding: 1.5rem }
.report .score { justify-content: end }
.report .score strong { font-size: 1.75rem }

/* It's as tall with nothing picked, so that the list doesn't move under the pointer. */
.picked { display: grid; gap: 0.4rem; align-content: center; min-height: 7.6rem; padding: 0.6rem 0.9rem; border-radius: var(--radius); background: var(--cream) }
.picked h2 { margin: 0 0 0.2rem; font-size: 1.1rem }
.picked .row { --gap: 0.4rem }
.picked button { padding-inline: 0.55rem; border: 1px solid var(--tan); background: var(--paper) }
.picked p { margin: 0 }
.picked .legend { flex-wrap: wrap; gap: 0 1rem; color: inherit }
.key .is-opening { border: none; border-radius: 2px; background: var(--teal) }
.key .is-detour { border: 2px solid #fff; outline: 1px solid var(--teal); background: var(--teal) }

.costs { display: grid; grid-auto-flow: column; grid-template: repeat(9, auto) / 1fr 1fr; gap: 0 0.5rem; padding: 0; list-style: none }
.costs li { margin: 0 }
.costs button { display: flex; gap: 0.4rem; align-items: center; width: 100%; min-height: 2.1rem; padding: 0 0.45rem; border: 2px solid transparent; border-radius: 8px; cursor: pointer }
.costs button[aria-pressed="true"] { border-color: var(--teal); background: #fff }
.costs .word { font-size: 0.95rem; letter-spacing: 0.04em }
.costs strong { margin-left: auto; font-variant-numeric: tabular-nums }

@media (hover: hover) {
  .costs button[aria-pressed="false"]:hover { background: var(--accent) }
}

/* The vines, by what they cost. The ornaments fade, so that only the vines have any weight. */
.is-shaded .ornaments { opacity: 0.35 }
:is(.stem, .bead.is-plain, .swatch)[data-shade="faint"] { color: #fff6e6 }
:is(.stem, .bead.is-plain, .swatch)[data-shade="light"] { color: #eeac68 }
:is(.stem, .bead.is-plain, .swatch)[data-shade="deep"] { color: var(--henna) }
:is(.stem, .bead.is-plain, .swatch)[data-shade="darkest"] { color: var(--darkest-henna) }
.stem[data-shade="faint"] { stroke: var(--henna); stroke-width: 3 }
.stem[data-shade="light"] { stroke: #c9772f; stroke-width: 12 }
.stem[data-shade="deep"] { stroke-width: 26 }
.stem[data-shade="darkest"] { stroke-width: 43 }
.bead.is-plain:is([data-shade="faint"], [data-shade="light"]) circle { stroke: var(--henna); stroke-width: 1.2; scale: 0.92 }
.bead.is-plain:is([data-shade="faint"], [data-shade="light"]) text { fill: var(--ink) }

.swatch { flex: none; box-sizing: border-box; width: 1.1rem; height: 0.25rem; border: 1px solid var(--henna); border-radius: 1rem; background: currentColor }
.swatch[data-shade="light"] { height: 0.45rem }
.swatch[data-shade="deep"] { height: 0.7rem }
.swatch[data-shade="darkest"] { height: 1rem; border-color: currentColor }

/* A word such as MAMMAL has to fit beside a cost in the hundreds. */
@media (max-width: 440px) {
  .costs { gap: 0 0.2rem }
  .costs button { gap: 0.25rem; min-height: 2.4rem; padding: 0 0.2rem; font-size: 0.9rem }
  .costs .word { font-size: 0.85rem; letter-spacing: 0 }
}

@media (max-width: 350px) {
  .costs { grid-auto-flow: row; grid-template: none / 1fr }
}
