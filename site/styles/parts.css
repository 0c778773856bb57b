/* The small pieces that several screens put on their cards. */

.tiles { display: flex; gap: 0.25rem }

.tiles span {
  display: grid;
  flex: 0 1 2.6rem;
  place-items: center;
  aspect-ratio: 1;
  border: 2px solid #dcc2a0;
  border-radius: 50%;
  color: #80583a;
  font: 700 min(1.15rem, 4vw)/1 var(--font-heading);
}

.tiles .is-next { border-color: var(--henna); color: var(--dark-henna) }
.tiles .is-lit { border-color: var(--henna); background: var(--gold); color: var(--ink) }

/* A dot in the color that the hand uses, and then what it means. */
.key { display: flex; gap: 0.45rem; align-items: center; margin: 0 }
.key i { flex: none; width: 0.8rem; height: 0.8rem; border: 1px solid #8a3a0e; border-radius: 50% }
.key .is-name { background: var(--gold) }
.key .is-decoy { background: var(--teal) }
.legend { display: flex; gap: 1rem; color: var(--muted-foreground); font-size: 0.8125rem }

.word { color: var(--dark-henna); font: 700 1.05rem var(--font-heading); letter-spacing: 0.08em }
.links { display: flex; flex-wrap: wrap; gap: 0.25rem 1.25rem; justify-content: center; font-size: 0.875rem }

.score { display: flex; gap: 0.6rem; align-items: baseline }
.score strong { color: var(--dark-henna); font: 700 3rem/1 var(--font-heading); font-variant-numeric: lining-nums tabular-nums }

.rules, .confirm { background: var(--paper); color: var(--foreground); line-height: 1.5 }
.rules h2 { font: 700 1.5rem var(--font-heading); outline: none }
.rules li + li { margin-top: 0.4rem }
