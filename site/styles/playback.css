/* The card on which his steps are played, for the six searches and for one detour. It hangs from its
   top, so that the slider stays put when the result appears under it. */
.hunt { gap: 0.6rem; padding: 1.5rem; align-self: start; margin-top: max(1.25rem, 50dvh - 22rem) }
.hunt .prompt { font-size: 1rem }

.controls { display: flex; gap: 0.5rem; justify-content: space-between }

@media (max-width: 860px) {
  .hunt { margin-top: 0 }
}
