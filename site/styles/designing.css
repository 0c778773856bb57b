.designing { gap: 0.7rem; height: min(100dvh - 2.5rem, 54rem); padding: 1.5rem }

.verdict { display: flex; flex-wrap: wrap; gap: 0.2rem 1rem; padding: 0.55rem 0.8rem; border-radius: var(--radius); background: var(--cream) }
.verdict.is-wrong { background: var(--pale-pink); color: var(--dark-pink) }
.verdict p { margin: 0 }
.verdict ol { width: 100%; margin: 0; padding: 0 }
/* Three and a half lines show, so that the list looks cut off too. */
.verdict ol.is-long { max-height: 6.8rem; overflow-y: scroll; border-bottom: 1px solid var(--pink) }
.verdict li { flex-wrap: wrap; gap: 0 0.45rem; min-height: 1.95rem; padding-left: 2.35rem }
.more-copies { display: flex; gap: 0.3rem; align-items: center; font-size: 0.8125rem; font-weight: 600 }

.copy-number { flex: none; margin-left: -2.15rem; box-sizing: border-box; min-width: 1.7rem; height: 1.7rem; padding: 0 0.2rem; border: 1.5px solid var(--pink); border-radius: 1rem; background: #fff; color: inherit; font-weight: 700; text-align: center; cursor: pointer; outline-offset: 0 }
.copy-number[aria-pressed="true"] { border-color: var(--dark-pink); background: var(--dark-pink); color: #fff }

.panel > .picker { display: flex; flex: 1; flex-direction: column; gap: 0.4rem; min-height: 13rem }
.picker h2 { font-size: 1.15rem }
.picker > p { margin: 0; font-size: 0.8125rem }
.vine-note { display: flex; flex-wrap: wrap; gap: 0 0.9rem; margin-top: -0.3rem; font-size: 0.8125rem }
.vine-note p { margin: 0 }
.last-time { font-weight: 600 }
.picker input { flex: none }
.words { display: flex; flex: 1; flex-direction: column; min-height: 0 }
.words [role="listbox"] { max-height: none; overflow-y: auto; border: 1px solid #e6d3b3; border-radius: var(--radius); background: #fffdf8 }
.words [role="option"] { padding: 0; border-radius: 0; background: none }
.words [role="option"][aria-selected="true"] { background: var(--accent) }

.choice { display: flex; flex: 1; gap: 0.4rem; align-items: center; align-self: stretch; padding: 0.35rem 0.6rem; cursor: pointer }
.effects { display: flex; flex-wrap: wrap; gap: 0.25rem; justify-content: end; margin-left: auto; font-size: 0.75rem; font-weight: 600 }
.lure, .harm { padding: 0.05rem 0.45rem; border-radius: 1rem }
.lure { background: #d5eee7; color: #07524b }
.harm { background: var(--pale-pink); color: #8f0c46 }

@media (max-width: 860px) {
  .designing { height: auto }
  .words { flex: none; height: 13rem }
}
