.dot[data-shade="faint"] { fill: #d98a2b }
.dot[data-shade="light"] { fill: #c2661a }
.dot[data-shade="deep"] { fill: #8f3409 }
.dot[data-shade="darkest"] { fill: var(--darkest-henna) }

.lateness { display: grid; gap: 0.3rem; padding: 0.55rem 0.8rem; border-radius: var(--radius); background: var(--cream) }
/* There's room for two lines, so that the card doesn't jump as the pointer moves. */
.lateness p { display: flex; align-items: center; min-height: 2lh; margin: 0 }
.lateness ul { display: grid; grid-template-columns: repeat(4, 1fr); gap: 0.25rem; margin: 0; padding: 0; font-size: 0.8125rem; line-height: 1.2; text-align: center }
.lateness li { display: grid; justify-items: center; align-content: start; margin: 0 }
.lateness small { display: block; font-size: 0.75rem }
.lateness svg { width: 1.8rem; height: 1.8rem }
.lateness .glow { fill: var(--glow); stroke: var(--glow-edge); stroke-width: 3 }

/* The first bead's figure has to be in view along with the hand. */
@media (max-width: 860px) {
  .tracing { gap: 0.6rem }
}
