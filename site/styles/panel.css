/* The card beside the hand. */
.panel {
  display: flex;
  flex-direction: column;
  gap: 0.9rem;
  align-self: center;
  max-height: calc(100dvh - 2.5rem);
  overflow-y: auto;
  padding: 1.75rem;
  border-radius: 18px;
  background: var(--paper);
  outline: 1.5px dotted #c98a4b;
  outline-offset: -9px;
  box-shadow: 0 18px 50px #0007;
}

.panel > * { flex: none; margin: 0 }
.panel h1, .panel h2 { color: #5c1d08; letter-spacing: 0 }
.panel h1 { font-size: 1.75rem; line-height: 1.1; outline: none }

.eyebrow {
  color: var(--teal);
  font-size: 0.75rem;
  font-weight: 700;
  letter-spacing: 0.12em;
  text-transform: uppercase;
}

.panel > .eyebrow { margin-bottom: -0.6rem }
.prompt { font-size: 1.1rem; font-weight: 600 }

.welcome { gap: 1.25rem; padding: 2.25rem }
.welcome h1 { font-size: 3.25rem; line-height: 1 }
.welcome h1 em { white-space: nowrap; color: #b04a12; font-size: 0.65em; font-weight: 400 }
.lead { font-size: 1.05rem; line-height: 1.55 }

.name-form { display: grid; grid-template-columns: 1fr auto; gap: 0.4rem 0.5rem; align-items: end }
.name-form input, .name-form button { height: 2.9rem; font-size: 1.1rem }
.name-form button { align-self: end }
.name-form p { grid-column: 1 / -1; margin: 0 }

.drafts { display: flex; flex-wrap: wrap; gap: 0 1rem; padding: 0; list-style: none; outline: none }
.drafts li { display: flex; gap: 0.15rem; align-items: center; margin: 0 }

.sample { display: grid; gap: 0.75rem; padding-top: 1.25rem; border-top: 1.5px dotted #c98a4b }

.tiles { display: flex; gap: 0.25rem }

.tiles span {
  display: grid;
  flex: 0 1 2.6rem;
  place-items: center;
  aspect-ratio: 1;
  border: 2px solid #dcc2a0;
  border-radius: 50%;
  color: #80583a;
  font: 700 min(1.15rem, 4vw)/1 var(--font-heading);
}

.tiles .is-next { border-color: #b04a12; color: #5c1d08 }
.tiles .is-lit { border-color: #b04a12; background: var(--gold); color: #3a1405 }

.rules, .confirm { background: var(--paper); color: var(--foreground); line-height: 1.5 }
.rules h2 { font: 700 1.5rem var(--font-heading); outline: none }
.rules li + li { margin-top: 0.4rem }
