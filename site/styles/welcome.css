.welcome { gap: 1.25rem; padding: 2.25rem }
.welcome h1 { font-size: 3.25rem; line-height: 1 }
.welcome h1 em { white-space: nowrap; color: var(--henna); font-size: 0.65em; font-weight: 400 }
.lead { font-size: 1.05rem; line-height: 1.55 }

.name-form { display: grid; grid-template-columns: 1fr auto; gap: 0.4rem 0.5rem; align-items: end }
.name-form input, .name-form button { height: 2.9rem; font-size: 1.1rem }
.name-form button { align-self: end }
.name-form p { grid-column: 1 / -1; margin: 0 }

.drafts { display: flex; flex-wrap: wrap; gap: 0 1rem; padding: 0; list-style: none; outline: none }
.drafts li { display: flex; gap: 0.15rem; align-items: center; margin: 0 }

.sample { display: grid; gap: 0.75rem; padding-top: 1.25rem; border-top: 1.5px dotted var(--tan) }
