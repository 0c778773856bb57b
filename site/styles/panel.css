/* The card beside the hand. */
.panel {
  display: flex;
  flex-direction: column;
  gap: 0.9rem;
  align-self: center;
  max-height: calc(100dvh - 2.5rem);
  overflow-y: auto;
  padding: 1.75rem;
  border-radius: 18px;
  background: var(--paper);
  outline: 1.5px dotted var(--tan);
  outline-offset: -9px;
  box-shadow: 0 18px 50px #0007;
}

.panel > * { flex: none; margin: 0 }
.panel h1, .panel h2 { color: var(--dark-henna); letter-spacing: 0 }
.panel h1 { font-size: 1.75rem; line-height: 1.1; outline: none }
.panel header { display: flex; gap: 0.15rem; align-items: center }
.panel header :is(h1, h2) { flex: 1; margin: 0 }
.panel footer { display: grid; gap: 0.5rem }

.eyebrow {
  color: var(--teal);
  font-size: 0.75rem;
  font-weight: 700;
  letter-spacing: 0.12em;
  text-transform: uppercase;
}

.panel > .eyebrow { margin-bottom: -0.6rem }
.prompt { font-size: 1.1rem; font-weight: 600 }
