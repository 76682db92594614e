@import "stet/look";

@palette { color: #24544a; gray: warm }

:root {
  --font-size: 14px;
  --radius: 5px;
  --spacing: 3.8px;
  --serif: "Times New Roman", "Liberation Serif", Times, serif;
  --bar-height: 52px;
  --bar: #172b27;
  --mat: #27493f;
  --panel: #f5f1e7;
  --paper: #fffdf6;
  --rule: #ddd5c2;
  --brass: #e6b450;
}

/* These match the inks in src/ink.stet. */
.scale-answer { --ink: #a82c17 }
.scale-first { --ink: #1c4c8c }
.scale-second { --ink: #1f6240 }

var { font: italic 1.35rem/1 var(--serif); color: var(--ink) }
.hint { margin: 0.3rem 0 0; font-size: 0.86rem; line-height: 1.4; color: var(--muted-foreground) }
.hint code { white-space: nowrap }

/* The bar */

.bar {
  display: flex;
  align-items: center;
  gap: 0.5rem 1.75rem;
  min-height: var(--bar-height);
  padding: 0 1.1rem;
  background: var(--bar);
  color: var(--panel);
}

.bar h1 { margin: 0; font: bold 1.55rem/1 var(--serif); color: inherit; white-space: nowrap }
.bar h1 small { font: italic 1em var(--serif); color: var(--brass) }

.bar [role=tablist] { --foreground: var(--brass); align-self: stretch; border: 0; box-shadow: none }
.bar [role=tab] { height: auto; color: #c3cfc6 }
.bar [role=tab]:is(:hover, [aria-selected=true]) { color: #fff }

.bar, .mat, .wall { --ring: var(--brass) }

.actions { display: flex; gap: 0.4rem; margin-left: auto }
.actions button { background: #ffffff1a; color: inherit }
.actions button:enabled:hover { background: #ffffff33 }
.actions .primary { background: var(--brass); color: var(--bar); font-weight: 600 }
.actions .primary:enabled:hover { background: #f2c86f }

.unread { display: flex; align-items: center; gap: 1rem; padding: 0.5rem 1.1rem; background: #fbe9a6; color: #3b3010 }
.unread p { flex: 1; margin: 0 }

main [role=tabpanel] { margin: 0; padding: 0 }

/* The drawing board */

.board {
  display: grid;
  grid-template-columns: 330px minmax(0, 1fr) 310px;
  height: calc(100dvh - var(--bar-height));
}

.panel {
  display: flex;
  flex-direction: column;
  gap: 0.8rem;
  padding: 1rem 1.1rem;
  overflow-y: auto;
  background: var(--panel);
}

.panel input:not([type=range], [type=checkbox]), .panel textarea, .panel select { min-width: 0; background-color: var(--paper) }
.panel ::placeholder { font-style: italic; color: #857e6f }
.formula-field { height: 2.8rem; padding-inline: 0.7rem; font: 1.35rem var(--serif) }

.quantity { display: grid; gap: 0.35rem; padding-left: 0.7rem; border-left: 3px solid var(--ink) }
.quantity input:not([type=checkbox]) { width: 100% }
.naming, .ends { display: grid; align-items: center; gap: 0.4rem }
.naming { grid-template-columns: minmax(3.1rem, auto) 1fr 5rem }
.ends { grid-template-columns: 3.1rem 1fr auto 1fr }
.listing { display: grid; grid-template-columns: 3.1rem 1fr; align-items: baseline; gap: 0 0.4rem }
.listing textarea { field-sizing: content; min-height: 0; max-height: 6.6rem; padding-block: 0.35rem }
.marks-only { grid-column: 2; justify-self: start; margin-top: 0.3rem; font-size: 0.9rem; font-weight: normal }
.mark-notes { grid-column: 1 / -1; overflow-wrap: anywhere }
.mark-notes .hint, .close-call { padding: 0.25rem 0.5rem; background: #fbe9a6; color: #3b3010 }
:is(.ends, .listing) > span { font-size: 0.9rem; color: var(--muted-foreground) }

/* A cutting mat, with its grid. */
.mat {
  --line: rgb(255 255 255 / 0.07) 1px, transparent 1px;
  position: relative;
  container-type: size;
  background:
    linear-gradient(var(--line)) center / 100px 100px,
    linear-gradient(90deg, var(--line)) center / 100px 100px,
    linear-gradient(var(--line)) center / 20px 20px,
    linear-gradient(90deg, var(--line)) center / 20px 20px,
    var(--mat);
}

.paper {
  position: relative;
  box-sizing: content-box;
  aspect-ratio: 190 / 255;
  border: 8px solid var(--paper);
  background: var(--paper);
  box-shadow: 0 6px 24px rgb(0 0 0 / 0.45);
  user-select: none;
}

.desk { display: grid; place-items: center; width: 100cqw; height: 100cqh }
.desk .paper { width: min(100cqw - 36px, (100cqh - 40px) * 190 / 255) }
.mat div:has(> [aria-label="Zoom in"]) { flex-direction: column }
.paper .sheet { display: block; width: 100%; height: auto }
.stale > * { opacity: 0.22; filter: grayscale(1); transition: opacity 0.2s }

/* It's fixed, so that it can still be seen from the fields when the page scrolls. */
.problem { position: fixed; z-index: 2; top: 38%; left: 50%; translate: -50%; width: min(26rem, 90%); pointer-events: none }

.problem p {
  margin: 0;
  padding: 1rem 1.25rem;
  rotate: -1deg;
  background: #fbe9a6;
  color: #3b3010;
  font-size: 1.1rem;
  overflow-wrap: anywhere;
  box-shadow: 0 4px 14px rgb(0 0 0 / 0.3);
}

/* What lies on the sheet, and isn't printed */

.overlay { position: absolute; inset: 0; width: 100%; height: 100%; fill: none; pointer-events: none }
.stems { stroke: #b98a26; stroke-width: 5 }
.grid { stroke: #b98a26; stroke-width: 2; opacity: 0; transition: opacity 0.25s }
.paper:has(.corner:is(:hover, :active, :focus-visible)) .grid { opacity: 0.4 }

/* The button is larger than the pin that it shows, to suit a finger. */
.pin {
  position: absolute;
  display: grid;
  place-items: center;
  width: 30px;
  height: 30px;
  padding: 0;
  translate: -50% -50%;
  border-radius: 50%;
  background: none;
  cursor: grab;
  touch-action: none;
}

.pin:active { cursor: grabbing }
.pin::before { content: ""; width: 16px; height: 16px; border-radius: 50%; transition: scale 0.12s }
.pin:hover::before { scale: 1.25 }

.corner::before {
  background: radial-gradient(circle at 35% 30%, #fff0c2, var(--brass) 45%, #96690f);
  box-shadow: 0 0 0 1px #7d570c, 0 2px 4px rgb(0 0 0 / 0.45);
}

/* The tools */

.tools[inert] > * { opacity: 0.4 }
.tools section { display: grid; gap: 0.5rem }
.tools section + section { padding-top: 0.8rem; border-top: 1px solid var(--rule) }
.tools h2 { margin: 0; font: bold 1.25rem/1.1 var(--serif) }
.tools button:not(.primary, [aria-pressed=true]) { background: #e7e0cd }
.tools button:not(.primary, [aria-pressed=true], :disabled):hover { background: var(--rule) }
.tools .hint { margin: 0 }
.inline { display: flex; align-items: center; justify-content: space-between }
.inline > * { width: calc(100% - 3.6rem) }
.buttons, .shapes { display: flex; gap: 0.4rem }
.buttons button, .shapes button { flex: auto }

.shapes button { flex: 1; flex-direction: column; gap: 0.15rem; height: auto; padding: 0.4rem 0 0.3rem }
.shapes button[aria-pressed=true] { background: var(--primary); color: var(--primary-foreground) }
.shapes svg { width: 36px; height: 27px; fill: none; stroke: currentColor; stroke-width: 1.8; stroke-linecap: round }

/* The ruler */

.ruler { stroke: #5aa7c9; stroke-width: 96; opacity: 0.16 }

/* A ring, so that the tick under it can be seen. */
.marker::before { box-sizing: border-box; border: 2.5px solid var(--ink); box-shadow: 0 0 0 1.5px #fffc }

.known { display: grid; grid-template-columns: 1fr 1fr; gap: 0.8rem }
.known label { display: flex; align-items: center; gap: 0.45rem; min-width: 0 }
.known input { width: 100% }
.reading { min-height: 2rem; margin: 0; align-content: center; color: var(--muted-foreground) }
.reading strong { margin-right: 0.3rem; font: bold 1.6rem/1.1 var(--serif); color: var(--ink) }
.advice, .close-call { display: block; margin-top: 0.3rem; overflow-wrap: anywhere }
.advice { font: bold 1.3rem/1.1 var(--serif); color: var(--ink) }
.close-call { font-size: 0.86rem; line-height: 1.4 }

/* The reading error */

.error-summary { display: grid; grid-template-columns: 150px 1fr; gap: 0.9rem }
.error-summary dl { display: flex; flex-direction: column; gap: 0.55rem; margin: 0 }
.error-summary dl > div { display: block }
.error-summary dd { margin: 0 }
.error-summary dt, .worst { font-size: 0.86rem; line-height: 1.3; color: var(--muted-foreground) }
.typical { font: bold 1.5rem/1.15 var(--serif) }

.error-map { display: grid; grid-template-columns: 1.1rem 1fr; align-self: start; margin: 0 }
.error-map svg { width: 100%; aspect-ratio: 1; overflow: visible; background: var(--rule) }
.useful-part { fill: none; stroke: #23211d; stroke-width: 0.16 }
.axis { display: flex; justify-content: space-between; font-size: 0.78rem; line-height: 1.1rem; color: var(--ink) }
.axis.up { writing-mode: vertical-rl; rotate: 180deg }
.axis.across { grid-column: 2 }

.legend { display: flex; align-items: center; gap: 0.5rem; font-size: 0.78rem; color: var(--muted-foreground) }

/* These are the colors that ErrorMap gives its cells. */
.legend i {
  flex: 1;
  height: 7px;
  background: linear-gradient(90deg in hsl decreasing hue, hsl(150 62% 88%), hsl(-40 62% 30%));
}

/* The wall, which is a pegboard */

.wall {
  min-height: calc(100dvh - var(--bar-height));
  padding: 2.5rem 2rem;
  outline: none;
  background: radial-gradient(circle, #7a5a34 2.2px, transparent 3px) 0 0 / 30px 30px, #b08a5a;
}

.wall ul { display: grid; grid-template-columns: repeat(auto-fill, minmax(270px, 1fr)); gap: 2rem 1.6rem }
.wall li { position: relative; display: block; padding: 0; border: 0; background: none; box-shadow: none }

/* The handle that the sortable list gives each row is drawn as the tack that holds the sheet up. */
.wall li > button {
  position: absolute;
  z-index: 1;
  top: -14px;
  left: 50%;
  width: 24px;
  height: 24px;
  min-width: 0;
  min-height: 0;
  padding: 0;
  translate: -50%;
  border-radius: 50%;
  background: radial-gradient(circle at 35% 30%, #fff0c2, var(--brass) 45%, #96690f);
  color: #6b4a08;
  box-shadow: 0 0 0 1px #7d570c, 0 2px 4px rgb(0 0 0 / 0.45);
}

.hung .paper { display: block; width: calc(100% - 16px); padding: 0; border-radius: 0; transition: rotate 0.2s }
.wall li:nth-child(3n + 1) .paper { rotate: -0.8deg }
.wall li:nth-child(3n) .paper { rotate: 0.7deg }
.wall li .paper:hover { rotate: 0deg }
.unfinished { display: grid; gap: 0.6rem; padding: 1rem; text-align: center; white-space: normal; overflow-wrap: anywhere }
.unfinished b { font: bold 1.3rem var(--serif) }
.card-buttons { display: flex; justify-content: center; gap: 0.4rem; margin-top: 0.8rem }
.wall-buttons { display: flex; flex-wrap: wrap; justify-content: end; gap: 0.4rem; margin: -1.4rem 0 1.8rem }
:is(.card-buttons, .wall-buttons) button { background: var(--panel); color: var(--foreground); box-shadow: 0 1px 3px rgb(0 0 0 / 0.35) }
:is(.card-buttons, .wall-buttons) button:hover { background: #fff }
.bare { width: fit-content; margin: 20vh auto; padding: 1.2rem 1.6rem; background: var(--paper); font-size: 1.15rem }

/* On paper. A sheet is printed at its own size, since its stated error depends on that. */

@page { margin: 6mm }
@page large { size: A3 portrait }

.printout { display: none }

@media print {
  html, body, .app { background: none }
  .app > :not(.printout) { display: none }
  .printout { display: block }
  .printout.on-large { page: large }
  .printout .sheet { display: block; max-width: none; margin: 0 auto; break-inside: avoid }
  .printout .sheet + .sheet { break-before: page }
}

/* On a narrower screen the sheet comes first, and the page scrolls. */

@media screen and (max-width: 1020px) {
  .board { grid-template-columns: 1fr 1fr; height: auto }
  .problem { top: 0.6rem }
  .mat { grid-area: 1 / 1 / auto / -1; height: min(100vw * 1.33, 100dvh - var(--bar-height)) }
}

@media screen and (max-width: 920px) {
  .bar { flex-wrap: wrap; gap: 0.2rem 1rem; padding-block: 0.7rem }
  .bar h1 { flex: 100% }
  .bar [role=tablist] { order: 1; min-height: 2.6rem; margin-bottom: -0.7rem }
  .actions { margin: 0.4rem 0 0 }
}

@media screen and (max-width: 620px) {
  .board { grid-template-columns: minmax(0, 1fr) }
  .rule-form { order: 1; border-top: 1px solid var(--rule) }
  .mat div:has(> [aria-label="Zoom in"]) { flex-direction: row }
  .mat { height: calc(100vw * 1.33 + 40px) }
  .desk { place-items: start center; padding-top: 10px }
  .desk .paper { width: calc(100cqw - 36px) }
}
