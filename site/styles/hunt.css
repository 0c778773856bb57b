/* The card hangs from its top, so that the slider stays put when the result appears under it. */
.hunt { gap: 0.6rem; padding: 1.5rem; align-self: start; margin-top: max(1.25rem, 50dvh - 22rem) }
.hunt .prompt { font-size: 1rem }

.score { display: flex; gap: 0.6rem; align-items: baseline }
.score strong { color: #5c1d08; font: 700 3rem/1 var(--font-heading); font-variant-numeric: lining-nums tabular-nums }

.attempts { display: grid; gap: 0.4rem; padding: 0; font-size: 0.875rem; font-variant-numeric: tabular-nums }
.attempts li { display: grid; grid-template-columns: 6rem 1fr 4.4rem 2.5rem; gap: 0.4rem; align-items: center; margin: 0 }
.attempts .is-waiting { color: var(--muted-foreground) }
.attempts .taken, .attempts .cost { text-align: end; white-space: nowrap }
.meter { display: flex; height: 0.7rem; overflow: hidden; border-radius: 1rem; background: #f3e6cf }
.is-par { background: #dfa668 }
.is-cost { background: #5c1d08 }
.legend { display: flex; gap: 1rem; color: var(--muted-foreground); font-size: 0.8125rem }

.controls { display: flex; gap: 0.5rem; justify-content: space-between }

@media (max-width: 860px) {
  .hunt { margin-top: 0 }
}

.result { display: grid; gap: 0.5rem; padding: 0.75rem 0.9rem; border-radius: var(--radius); background: #f7ead2 }
.result p { display: flex; gap: 0.55rem; margin: 0 }
.result p > svg { flex: none; margin-top: 0.15rem; color: #b04a12 }
