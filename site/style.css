@import "stet/look";
@palette { color: #d9b36c; gray: cool }

:root {
  --radius: 6px;
  --font-size: 14px;
  --font-heading: "Iowan Old Style", "Palatino Linotype", Palatino, Georgia, serif;
  --night: #07080c;
  --slate: #0e1018;
  --gold: #e6c583;
}

html, body { margin: 0; height: 100%; overflow: hidden; background: var(--night); }

.studio { display: grid; grid-template-columns: 296px minmax(0, 1fr); height: 100dvh; padding: 0; }

/* The floor */

.stage { position: relative; min-height: 0; background: var(--night); }
.stage canvas { position: absolute; inset: 0; width: 100%; height: 100%; touch-action: none; cursor: crosshair; transition: opacity 0.8s; }
.stage canvas:focus-visible { outline-offset: -2px; }
.stage canvas.fading { opacity: 0; }
.notice { position: absolute; inset: 45% 1rem auto; text-align: center; }
.toasts { --toasts-inset: auto 8px 52px auto; overflow-wrap: anywhere; }

.inspector {
  position: absolute;
  bottom: 12px;
  left: 12px;
  width: 190px;
  padding: 10px 12px;
  border: 1px solid #d9b36c40;
  border-radius: var(--radius);
  background: #0e1018e8;
  font-size: 12px;
  text-align: center;
  pointer-events: none;
}

.inspector p { margin: 0; color: var(--muted-foreground); }
.compass { display: grid; grid-template: ". north ." "west arrow east" ". south ." / 1fr auto 1fr; gap: 0 6px; align-items: center; margin: 4px 0; font-size: 14px; font-variant-numeric: tabular-nums; }
.compass .north { grid-area: north; }
.compass .east { grid-area: east; text-align: left; }
.compass .south { grid-area: south; }
.compass .west { grid-area: west; text-align: right; }
.compass b { grid-area: arrow; font-size: 20px; color: var(--gold); }

/* The panel */

.panel {
  display: flex;
  flex-direction: column;
  gap: 16px;
  padding: 20px;
  overflow-y: auto;
  background: var(--slate);
  border-right: 1px solid #d9b36c30;
}

.panel h1 { margin: 0; font-size: 30px; font-weight: 400; line-height: 1; color: var(--gold); }
.panel h1 small { font-size: 15px; font-style: italic; letter-spacing: 0; white-space: nowrap; color: var(--muted-foreground); }
.panel p { margin: 0; }
.panel section { display: grid; gap: 10px; grid-template-columns: minmax(0, 1fr); }

.line { display: flex; gap: 6px; align-items: center; }
.line > svg { flex: none; color: var(--muted-foreground); }
.line > label { flex: none; display: flex; gap: 6px; align-items: center; margin-left: 6px; }
.grow { flex: 1 1 auto; min-width: 0; }
button.grow { padding-inline: 8px; }

.floor-name { min-width: 0; margin-right: 20px; overflow: hidden; text-overflow: ellipsis; }
.caption { min-height: 4.2em; font: italic 15px/1.4 var(--font-heading); color: #cfcabd; }

.hint { font-size: 12.5px; color: var(--muted-foreground); }
.panel section + section { padding-top: 16px; border-top: 1px solid #ffffff14; }
.panel .segmented { display: flex; }
.panel .segmented button { flex: 1; padding-inline: 0; }

.tools { display: flex; gap: 2px; }
.tools button { flex: 1; display: grid; gap: 3px; justify-items: center; padding: 8px 0 5px; border-radius: var(--radius); font-size: 11.5px; color: #b9bdc9; }
.tools svg { width: 20px; height: 20px; }
.tools button:hover, .orders button:hover { background: #ffffff0d; }
.tools [aria-pressed=true], .orders [aria-pressed=true] { color: var(--gold); background: #d9b36c22; }

.glazes { display: flex; justify-content: space-between; padding: 3px; }
.glazes button { display: grid; grid-template: 16px 16px / 16px 16px; gap: 1px; place-items: stretch; width: auto; padding: 0; border-radius: 4px; overflow: hidden; }
.glazes [aria-pressed=true] { box-shadow: 0 0 0 2px var(--slate), 0 0 0 4px var(--gold); }

.orders button { display: flex; gap: 8px; align-items: center; width: 100%; padding: 3px 8px; border-radius: var(--radius); font-size: 13px; }
.orders .chip-of-color { width: 10px; height: 10px; border-radius: 2px; }
.orders small { margin-left: auto; color: var(--muted-foreground); }

.colorings { margin-top: auto; }
.ledger dl { display: grid; grid-template-columns: repeat(3, 1fr); margin: 0; }
.ledger dl div { display: block; }
.ledger dt, .ledger p { font-size: 12px; color: var(--muted-foreground); }
.ledger .trouble { color: var(--gold); }
.ledger dd { margin: 0; font-size: 19px; font-variant-numeric: tabular-nums; }

.help { width: 40rem; max-width: calc(100vw - 2rem); }
.help p { color: var(--foreground); }
.help h2, .naming h2, .gallery h2 { font-weight: 400; color: var(--gold); outline: none; }
.help .shortcuts { display: grid; grid-template-columns: 1fr 1fr; gap: 0 2rem; }

/* My floors */

.gallery { width: 58rem; max-width: calc(100vw - 2rem); padding-top: 0; scroll-padding: 5rem 0; background: var(--slate); }
.gallery > header { position: sticky; top: 0; z-index: 1; padding: 20px 0 12px; background: var(--slate); }
.gallery h2 { margin: 0; font: 28px var(--font-heading); }
.gallery > .hint { margin: 0 0 12px; }
.gallery ul { display: grid; grid-template-columns: repeat(4, minmax(0, 1fr)); gap: 22px 16px; margin: 0; padding: 4px 0; list-style: none; outline: none; }
.gallery li { display: flex; flex-direction: column; margin: 0; }
.gallery h3 { margin: 8px 0 0; font: 16px/1.25 var(--font-heading); overflow-wrap: anywhere; }
.gallery li .line { flex-wrap: wrap; gap: 0; }
.gallery li .ghost:not(:hover, :focus-visible) { color: var(--muted-foreground); }
.gallery li p { margin: 0; font-size: 12.5px; font-variant-numeric: tabular-nums; white-space: nowrap; color: var(--muted-foreground); }

.cover { position: relative; display: grid; place-content: center; width: 100%; aspect-ratio: 1; border: 1px solid #ffffff14; border-radius: 10px; background: var(--night); transition: border-color 0.2s; }
.cover canvas { position: absolute; inset: 6%; width: 88%; height: 88%; object-fit: contain; transition: scale 0.2s; }
.cover canvas.coarse { image-rendering: pixelated; }
.cover:enabled:is(:hover, :focus-visible) { border-color: var(--gold); }
.cover:is(:hover, :focus-visible) canvas { scale: 1.05; }
.cover > svg { width: 32px; height: 32px; }

/* The ledger stays in sight when a long list of settings makes the panel scroll. */
@media (min-width: 701px) and (min-height: 640px) {
  .ledger { position: sticky; bottom: -20px; margin-bottom: -20px; padding-bottom: 20px; background: var(--slate); }
}

/* The panel closes up, so that it fits a window 800 pixels tall with any tool in hand. */
@media (min-width: 701px) and (max-height: 960px) {
  .panel { gap: 10px; padding-top: 12px; }
  .panel section { gap: 6px; }
  .panel section + section { padding-top: 10px; }
  .orders button { padding-block: 0; }
  .tools button { padding-block: 6px 3px; }
  .ledger { padding-bottom: 8px; }
  .ledger .trouble { margin-top: -6px; }
}

/* On a phone the floor is on top, and the panel scrolls below it. */
@media (max-width: 700px) {
  .studio { grid-template: minmax(0, 56fr) minmax(0, 44fr) / minmax(0, 1fr); }
  .panel { grid-row: 2; gap: 14px; padding: 14px; border-right: 0; border-top: 1px solid #d9b36c30; }
  .panel h1 { font-size: 22px; }
  .caption { min-height: 0; }
  .gallery ul { grid-template-columns: repeat(2, minmax(0, 1fr)); }
}
