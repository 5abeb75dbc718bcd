/* A ledger, with a cloth spine that's stitched on. */
dialog.book { position: fixed; width: min(32rem, 100vw - 1rem); max-width: none; padding: 0.9rem 0.8rem 0.5rem; border: none; border-left: 14px solid var(--primary); border-radius: 4px 14px 14px 4px; color: var(--ink); background: var(--paper); }
.book h2 { font: bold 1.45rem var(--font-heading); }
.book .close { position: absolute; inset: 0.6rem 0.5rem auto auto; margin: 0; }
.book > p { margin-block: 0.8rem; }
.book ol { margin: 0.6rem 0 0; padding: 0; outline: none; list-style: none; }
.book li { display: grid; grid-template-columns: 1rem 6.5rem 1fr auto; gap: 0.2rem 0.7rem; align-items: center; margin: 0; padding: 0.5rem 0; border-top: 1.5px dashed #d9303a66; }
.book .place { font: bold 1.2rem var(--font-heading); }
.book .buttons { gap: 0.2rem; }
.feat { display: flex; gap: 0.6rem; align-items: center; }
.feat > p > * { display: block; }
.feat strong { font: bold 1.4rem/1.1 var(--font-heading); }

@media (max-width: 520px) {
  dialog.book { padding-inline: 0.6rem 0.4rem; border-left-width: 8px; font-size: 0.8rem; }
  .book li { grid-template-columns: 0.7rem min(28vw, 7rem) 1fr; gap: 0.2rem 0.5rem; }
  .book li > :is(.place, .picture) { grid-row: span 2; }
}
