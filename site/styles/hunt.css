/* The scoreboard and the result, under the six searches. */

.attempts { display: grid; gap: 0.4rem; padding: 0; font-size: 0.875rem; font-variant-numeric: tabular-nums }
.attempts li { display: grid; grid-template-columns: 6rem 1fr 4.4rem 2.5rem; gap: 0.4rem; align-items: center; margin: 0 }
.attempts .is-waiting { color: var(--muted-foreground) }
.attempts .taken, .attempts .cost { text-align: end; white-space: nowrap }
.meter { display: flex; height: 0.7rem; overflow: hidden; border-radius: 1rem; background: #f3e6cf }
.is-par { background: #dfa668 }
.is-cost { background: var(--dark-henna) }

.result { display: grid; gap: 0.5rem; padding: 0.75rem 0.9rem; border-radius: var(--radius); background: var(--cream) }
.result p { display: flex; gap: 0.55rem; margin: 0 }
.result p > svg { flex: none; margin-top: 0.15rem; color: var(--henna) }
