.misses { display: grid; gap: 0.3rem; max-width: 30rem; margin: 0; }
.misses figcaption { margin: 0; color: inherit; font-size: inherit; }
.misses .muted { font-size: 0.75rem; }

.lines { display: grid; grid-template: 1.9rem repeat(8, var(--line-gap, 1.65rem)) / repeat(24, minmax(0, 1fr)); padding: 0 0.3rem 0.2rem; border-radius: 10px; background: #1d2635; }
.lines .heading { grid-column: span 3; display: grid; place-content: center; min-height: 0; }

/* The eight headings come first, and then a stripe's three sizes hang close together. */
.peg { padding: 0 1px 3px; border-top: 1px solid #d9a441; }
.peg:nth-child(3n) { padding-inline: 2px 0; }
.peg:nth-child(3n + 2) { padding-inline: 0 2px; }
.peg.shown { border-radius: 0 0 4px 4px; background: #fff6e359; }

/* A leg, and then a foot that points to the right. */
.peg span { display: block; border-radius: 0 0 3px 4px; clip-path: polygon(0 0, 62% 0, 62% calc(100% - 5px), 100% calc(100% - 4px), 100% 100%, 0 100%); }
