@import "stet/look";
@palette { color: #27457d; gray: warm }

:root {
  --radius: 10px;
  --font-size: 14px;
  --font-heading: "Iowan Old Style", "Palatino Linotype", Georgia, serif;
  --paper: #fffaf0;
  --ink: #22304a;
  --lifted: 0 1px 2px #22304a33, 0 4px 14px #22304a26;
}

html, body { height: 100%; overflow: hidden; background: #c5d2d3; }
canvas { position: fixed; inset: 0; width: 100%; height: 100%; touch-action: none; outline: none; cursor: grab; }
canvas.over-something { cursor: crosshair; }
.crosshair { position: fixed; inset: 50% auto auto 50%; z-index: 1; width: 14px; height: 14px; border: 2px solid white; border-radius: 50%; outline: 2px solid var(--ink); translate: -50% -50%; pointer-events: none; }
.crosshair p { top: 3.5rem; left: 50%; }
h1, h2, p { margin: 0; }
strong { font-variant-numeric: tabular-nums; }

/* All that lies over the hall has a cell of one grid, so nothing covers anything else. A card or a
   notice that's too tall for its cell scrolls. */
.overlay { position: fixed; inset: 0; display: grid; grid-template: "tally tally tally" auto "card notices trial" minmax(0, 1fr) "card notices zoom" auto "tray tray tray" auto "tools tools tools" auto / 1fr auto 1fr; pointer-events: none; }
.overlay :is(.bar, .panel, .ending, .corner) { pointer-events: auto; }

/* The bars */
.bar { display: flex; flex-wrap: wrap; align-items: center; color: var(--ink); background: var(--paper); box-shadow: var(--lifted); }
header.bar { grid-area: tally; anchor-name: --tally; gap: 0 2rem; justify-content: space-between; padding: 0.5rem 1.25rem; }
footer.bar { grid-area: tools; anchor-name: --tools; justify-self: center; gap: 0.4rem 0.75rem; justify-content: center; margin: 0 0.5rem 0.6rem; padding: 0.4rem; border-radius: 14px; }
h1 { font-size: 1.45rem; white-space: nowrap; }
header strong { font-size: 1.25rem; }
.figure { white-space: nowrap; }
.pace { display: flex; gap: 0.45rem; align-items: center; }
.trend { width: 76px; height: 32px; border-radius: 6px; background: #22304a12; }
.trend polyline { fill: none; stroke: #d9303a; stroke-width: 1.5; stroke-linejoin: round; stroke-linecap: round; }

.corner { grid-area: zoom; anchor-name: --zoom; place-self: end; margin: 0.6rem 0.6rem 0; }
.corner > * { position: static; }

/* The labels on the floor */
.label, .crosshair p { position: fixed; padding: 0.1rem 0.6rem; border-radius: 1rem; color: var(--ink); background: var(--paper); box-shadow: var(--lifted); white-space: nowrap; translate: -50% -50%; pointer-events: none; }

.segmented [aria-pressed="true"] { color: white; background: var(--primary); }
.segmented small { color: inherit; opacity: 0.75; }
.buttons { display: flex; }

/* A refusal's message floats over the page and can't have a cell, so it's anchored to the edges of
   the bars. Only the newest shows, since a stack would reach the ring, or on a phone the toolbar. */
.toasts { --toasts-inset: anchor(--tally bottom) 0 anchor(--tools top); width: auto; max-width: 22rem; height: auto; margin: 0 auto; padding: 0 0.5rem 0.5rem; overflow: hidden; pointer-events: none; }
.toast { pointer-events: auto; }
.toast + .toast { display: none; }

/* The cards */
.panel { position: relative; grid-area: card; align-self: start; display: grid; gap: 0.6rem; width: 16.5rem; max-height: calc(100% - 1rem); margin: 0.5rem 0.75rem; overflow-y: auto; padding: 0.8rem; border-radius: 14px; color: var(--ink); background: var(--paper); box-shadow: var(--lifted); }
.panel h2 { font-size: 1.15rem; }
.panel .close { position: absolute; inset: 0.5rem 0.5rem auto auto; }
.panel .segmented button { flex: 1; padding-inline: 0; }
.choices { display: grid; grid-template-columns: repeat(auto-fit, minmax(3.5rem, 1fr)); gap: 0.25rem; }
.choices button { display: grid; justify-items: center; padding: 0.3rem 0 0.1rem; border: 2px solid transparent; border-radius: 10px; font-size: 0.7rem; }
.choices [aria-pressed="true"] { border-color: #17a864; background: #17a8641f; }
.choices .absent { opacity: 0.35; }
.pegs { display: flex; gap: 0.7rem; height: 2.9rem; margin: 0; padding: 0.35rem 0.7rem; border-radius: 10px; background: #1d2635; list-style: none; }
.pegs li { margin: 0; }
.closing { display: grid; gap: 0.15rem; }
.closing small { font-size: 0.85em; line-height: 1.3; }

/* A trial's card hangs over the quilt, where no belt can run. */
.trial { grid-area: trial; justify-self: end; width: 18rem; }
.trial :is(.headline, .details) { display: grid; gap: inherit; }
.trial :is(.raise, .unfold) { display: none; position: absolute; inset: 0.5rem 2.9rem auto auto; }
.progress { display: flex; gap: 0.6rem; align-items: center; }
.progress progress { flex: 1; min-width: 0; }
.score { display: flex; gap: 0.7rem; align-items: center; }
.score > p > * { display: block; }
.score strong { font: bold 2rem/1.1 var(--font-heading); }
.changed { padding: 0.2rem 0.6rem; border-radius: 8px; background: #ffd02e47; }
.label.takings { padding: 0 0.35rem; border: 1.5px solid #d9a441; font-size: 0.8rem; }

/* The notices */
.notices { grid-area: notices; display: flex; flex-direction: column; gap: 0.5rem; align-items: center; justify-content: center; min-height: 0; margin: 0.5rem; }
.notice { overflow-y: auto; padding: 0.8rem 1.2rem; border-radius: 14px; color: var(--ink); background: var(--paper); box-shadow: var(--lifted); text-align: center; }
.jam, .mishap { margin-bottom: auto; }
.mishap { flex: none; display: flex; gap: 0.6rem; align-items: center; max-height: 100%; padding: 0.3rem 0.8rem; background: #fff0b8; font-size: 0.85rem; }
.mishap:has(+ :is(.mishap, .jam)) { margin-bottom: 0; }
.mishap button { pointer-events: auto; }
.ending p { margin: 0.4rem 0 0.8rem; }
.ending button + button { margin-inline-start: 0.5rem; }
.label button { margin: 0.15rem -0.35rem 0.15rem 0.5rem; border-radius: 1rem; pointer-events: auto; }
.portrait { display: flex; gap: 0.7rem; align-items: center; }
.advice { display: grid; gap: 0.35rem; margin: 0; padding: 0; list-style: none; }
.advice li { margin: 0; }

/* A result ends above the strays' label, with room for the top bar and half of that label. In a low
   window it's set closer, so that its chart and the line under it still fit. A touch screen has larger
   type, so there it starts sooner. */
@media (min-width: 1201px) {
  .trial { max-height: min(100% - 1rem, var(--strays-depth) - 5.25rem); }
}

@media (min-width: 1201px) and ((max-height: 800px) or ((pointer: coarse) and (max-height: 900px))) {
  .trial { --line-gap: clamp(1.05rem, (100dvh - 32rem) / 8, 1.65rem); gap: 0.35rem; padding-block: 0.6rem; font-size: 0.8rem; }
  .score strong { font-size: 1.5rem; }
}

@media (max-width: 1200px) {
  .overlay { grid-template-rows: auto auto minmax(0, 1fr) auto auto; }
  .corner { grid-row: 2; }
  .trial { grid-row: 3; }
}

@media (max-width: 1140px) {
  footer.bar .wide-only { display: none; }
}

@media (max-width: 900px) {
  header.bar { justify-content: center; gap: 0 1rem; padding: 0.3rem 0.5rem; font-size: 0.8rem; }
  h1 { font-size: 1.1rem; }
  header strong { font-size: 1rem; }
  .trend { width: 50px; height: 20px; }
  .overlay { grid-template: "tally tally" auto "card zoom" auto "card notices" minmax(0, 1fr) "card trial" minmax(0, auto) "tray tray" minmax(0, auto) "tools tools" auto / auto 1fr; }
  .toasts { --toasts-inset: anchor(--tally bottom) anchor(--zoom left) anchor(--tools top) 0; }
  .panel { font-size: 0.85rem; }
  .label.takings { padding: 0 0.2rem; font-size: 0.65rem; }
  .score strong { font-size: 1.5rem; }

  /* There's room for only one whole card. The guide gives way to a trial, which gives way to the rest. */
  .guide:has(+ .trial), .panel:not(.guide) + .trial :is(h2, .details, .raise) { display: none; }
  .panel:not(.guide) + .trial { padding-block: 0.4rem; }
  .panel:not(.guide) + .trial .progress { margin-right: 2.4rem; }
  .panel:not(.guide) + .trial .unfold { display: inline-flex; }
}

@media (max-width: 900px) and (orientation: landscape) {
  .trial { grid-area: card; }
  .panel:not(.guide) + .trial { grid-area: trial; width: 14rem; }
  .panel:not(.guide) + .trial :is(.rosette, .score span) { display: none; }
}

/* On an upright phone, the card stands on the toolbar. */
@media (max-width: 600px) and (orientation: portrait) {
  .overlay { grid-template: "tally" auto "zoom" auto "notices" minmax(0, auto) "." 1fr "card" minmax(0, auto) "tray" minmax(0, auto) "tools" auto / 100%; }
  .panel { align-self: end; gap: 0.35rem; width: auto; margin: 0.5rem; padding: 0.6rem 0.8rem; }
  .guide { gap: 0.25rem; font-size: 0.75rem; }
  .notices { justify-content: start; margin-bottom: 0; }
  .toasts { --toasts-inset: anchor(--zoom bottom) 0 anchor(--tools top); align-content: end; }
  .choices { grid-template-columns: repeat(auto-fit, minmax(2rem, 1fr)); gap: 0; }
  .choices button { font-size: 0.55rem; }
  footer.bar button { min-height: 2.2rem; }
}

/* In a tall window the ring fills the top, so a trial's card stays below it until it's raised.
   A large square window isn't tall, since it shows the whole hall. */
@media (aspect-ratio < 1) or ((orientation: portrait) and (max-width: 1200px)) {
  .trial { grid-area: tray; justify-self: stretch; width: auto; max-height: min(max(65dvh - 43vw - 10.5rem, 9rem), 100% - 0.5rem); margin-top: 0; }
  .trial:has(.raise[aria-expanded="true"]) { max-height: calc(100% - 0.5rem); }
  .trial .raise { display: inline-flex; background: none; }
}

@media (max-width: 360px) {
  footer.bar .segmented button { padding-inline: 0.45rem; }
}
