.report { gap: 0.6rem; padding: 1.5rem }
.report h1 { outline: none }
.report .score { justify-content: end }
.report .score strong { font-size: 1.75rem }

/* It's as tall with nothing picked, so that the list doesn't move under the pointer. */
.picked { display: grid; gap: 0.4rem; align-content: center; min-height: 7.6rem; padding: 0.6rem 0.9rem; border-radius: var(--radius); background: #f7ead2 }
.picked h2 { margin: 0 0 0.2rem; font-size: 1.1rem }
.picked p { margin: 0 }
.picked .legend { flex-wrap: wrap; gap: 0 1rem; color: inherit }
.key .is-opening { border: none; border-radius: 2px; background: var(--teal) }
.key .is-detour { border: 2px solid #fff; outline: 1px solid var(--teal); background: var(--teal) }

.costs { display: grid; grid-auto-flow: column; grid-template: repeat(9, auto) / 1fr 1fr; gap: 0 0.5rem; padding: 0; list-style: none }
.costs li { margin: 0 }
.costs button { display: flex; gap: 0.4rem; align-items: center; width: 100%; min-height: 2.1rem; padding: 0 0.45rem; border: 2px solid transparent; border-radius: 8px; cursor: pointer }
.costs button[aria-pressed="true"] { border-color: var(--teal); background: #fff }
.costs .word { font-size: 0.95rem; letter-spacing: 0.04em }
.costs strong { margin-left: auto; font-variant-numeric: tabular-nums }

@media (hover: hover) {
  .costs button[aria-pressed="false"]:hover { background: var(--accent) }
}
