@import "stet/look";
@palette { color: #3aa6c9; gray: cool }

:root { --font-size: 14px; --panel: #101823; }
html, body { height: 100%; overflow: hidden; }

/* These match the colors in the District table. */
.coral { --district: #ff6252; }
.amber { --district: #ffc02e; }
.lime { --district: #8bea45; }
.sky { --district: #35d3ff; }
.violet { --district: #a488ff; }
.rose { --district: #ff70cf; }

main { display: grid; grid-template: "panel map" 100dvh / 360px minmax(0, 1fr); font-variant-numeric: tabular-nums; }

/* The panel */
aside { grid-area: panel; display: flex; flex-direction: column; gap: 10px; padding: 14px 18px; overflow-y: auto; background: var(--panel); }
aside section { display: grid; grid-template-columns: minmax(0, 1fr); gap: 8px; padding-top: 10px; border-top: 1px solid var(--border); }
aside .row { --gap: 4px; }
aside .segmented button { padding-inline: 7px; }
aside h1 { font: 600 26px/1.15 Georgia, serif; }
aside h2 { font-size: 13px; }
aside dl { display: flex; justify-content: space-between; margin: 0; }
aside dl > :last-child { text-align: right; }
aside dt { font-size: 12px; color: var(--muted-foreground); }
aside dd { margin: 0; font-size: 16px; font-weight: 600; }
.clock { font-size: 30px; font-weight: 600; line-height: 1; }
.forecast dd { font-size: 22px; }

.difference { margin-inline: 6px; font-size: 12px; font-weight: 600; }

.bag-bar { display: flex; height: 8px; overflow: hidden; border-radius: 4px; }
:is(.bag-bar, .bag-counts) > :nth-child(1) { --bags: #f2ecd9; }
:is(.bag-bar, .bag-counts) > :nth-child(2) { --bags: #2fc9b0; }
:is(.bag-bar, .bag-counts) > :nth-child(3) { --bags: #a67c52; }
.bag-bar > * { background: var(--bags); }
.bag-counts dt::before, .truck::before { content: ""; display: inline-block; width: 9px; height: 9px; margin-right: 6px; border-radius: 3px; background: var(--district, var(--bags)); }

.scores { --row-background: var(--panel); font-size: 13px; white-space: nowrap; }

/* A row's last cell, which has the bar, goes on a line of its own. */
.scores :is(table, thead, tbody) { display: block; }
.scores tr { display: grid; grid-template-columns: 58px 46px minmax(0, 1fr) 86px 38px; align-items: center; border-bottom: 1px solid var(--border); }
.scores :is(td, th) { height: auto; padding: 2px 0 0; border: 0; box-shadow: none; }
.scores tr > :last-child { grid-column: 1 / -1; padding: 0 0 2px; }
.arrow { margin-inline: 1px; font-size: 11px; color: var(--muted-foreground); }
.new-done { font-weight: 600; }
.repeats { display: flex; flex-wrap: wrap; justify-content: end; align-items: baseline; }

.part-loading { --part: #f2ecd9; }
.part-own_streets { --part: #3aa6c9; }
.part-doubling_back { --part: #868c95; }
.part-dump_trips { --part: #e0913d; }
.part-at_dump { --part: #8a5a3c; }
/* The margin leaves room for a mark at the very end. */
.scale, .track { position: relative; margin-right: 6px; }
.scale, .figures, .parts { font-size: 11px; line-height: 16px; color: var(--muted-foreground); }
.track, .bar { height: 8px; }
.bar { display: flex; }
.bar > * { flex: none; background: var(--part); }
.noon { position: absolute; border-left: 1px solid white; pointer-events: none; }
.scale .noon { padding-left: 3px; }
.track .noon { inset-block: -2px; box-shadow: 0 0 0 1px var(--panel); }
.new-mark { position: absolute; top: 0; width: 8px; height: 8px; translate: -50%; rotate: 45deg; background: white; box-shadow: 0 0 0 2px var(--panel); pointer-events: none; }
.figures, .parts { position: relative; display: flex; flex-wrap: wrap; justify-content: space-between; gap: 0 6px; margin: 0; padding: 0; list-style: none; }
.parts-legend { justify-content: start; column-gap: 10px; }
.parts [class^=part-]::before { content: ""; display: inline-block; width: 7px; height: 7px; margin-right: 3px; border-radius: 2px; background: var(--part); }

.truck { display: inline-flex; align-items: center; gap: 0; background: none; }
.truck:is(:hover, [aria-pressed=true]) { color: var(--district); text-decoration: underline; }
.big { display: flex; width: 32px; height: 20px; min-height: 0; margin-left: auto; padding: 0; font-size: 12px; }
.big[aria-pressed=true] { font-weight: 700; color: var(--panel); background: var(--district); }
@media (pointer: coarse) { .big { height: 30px; } }

.legend { display: grid; gap: 5px; margin: 0; padding: 0; font-size: 12px; color: var(--muted-foreground); }
.legend li { display: flex; align-items: center; gap: 10px; }
.legend li::before { content: ""; flex: none; width: 28px; height: 6px; border-radius: 5px; }
.legend .fresh::before { background: linear-gradient(90deg, #ff6252, #ffc02e, #8bea45, #35d3ff); }
.legend .odd::before { width: 8px; height: 8px; margin-inline: 10px; background: white; }
.legend .planned::before { height: 2px; background: #dde2e8; }
.legend .repeated::before { background: #868c95; }
.legend .changed::before { background: linear-gradient(90deg, #4dffb8 50%, #ff3333 50%); }

.help { width: min(44rem, 94vw); max-width: none; }
.help > :is(h2, p, dl) { margin-block: 0 12px; color: inherit; }
.help dl { display: block; columns: 2 15rem; column-gap: 2rem; }
.help dl > * { break-inside: avoid; }

/* The map */
.map { grid-area: map; position: relative; overflow: hidden; background: #0f3552; }
canvas { position: absolute; inset: 0; width: 100%; height: 100%; touch-action: none; }
.map-label { position: absolute; display: grid; translate: -50% -100%; padding: 0 7px; border-radius: 6px; font-size: 12px; font-weight: 600; white-space: nowrap; color: #101823; background: #f6efdc; pointer-events: none; }
.preview-room { position: absolute; z-index: 1; display: grid; place-items: start center; pointer-events: none; }
.preview-room.above { align-items: end; }
.preview { display: grid; padding: 5px 10px; border-radius: 6px; font-size: 13px; line-height: 17px; text-align: center; text-wrap: balance; color: white; background: #05070ce0; }
.preview p { margin: 0; font-weight: 600; }
.preview svg { margin-right: 4px; }
.preview.cuts-off { box-shadow: inset 0 0 0 2px #ffb84d; }
.crosshair { position: absolute; display: grid; translate: -50% -50%; color: white; filter: drop-shadow(0 0 1px black) drop-shadow(0 0 2px black); pointer-events: none; }
.crosshair svg { width: 30px; height: 30px; }
.toolbar { position: absolute; inset: 10px 6px auto; display: grid; justify-items: center; gap: 5px; pointer-events: none; }
.toolbar > div { display: flex; flex-wrap: wrap; justify-content: center; align-items: center; gap: 2px; padding: 4px; border-radius: 12px; background: #101823e6; pointer-events: auto; }
.toolbar span { margin-inline: 12px 4px; }
.toolbar p { margin: 0; padding: 1px 10px; border-radius: 10px; font-size: 13px; text-align: center; color: #dcebf3; background: #101823b0; }
.toolbar [aria-pressed=true] { color: #101823; background: #eef4f8; }
.toolbar svg { color: inherit; }
.swatch::before { content: ""; width: 18px; height: 18px; border-radius: 50%; background: var(--district); box-shadow: 0 0 0 2px var(--panel); }
.corner { position: absolute; left: 12px; bottom: 12px; display: flex; padding: 4px; border-radius: 10px; background: #101823e6; }
.banner { position: absolute; right: 12px; bottom: 12px; margin: 0; padding: 12px 22px; border-radius: 12px; text-align: center; background: #101823e6; pointer-events: none; }
.banner strong { display: block; font: 600 24px/1.3 Georgia, serif; }

@media (max-width: 760px) {
  main { grid-template: "map" 62dvh "panel" 38dvh / minmax(0, 1fr); }
}

@media (max-width: 400px) {
  .toolbar svg { display: none; }
  aside { padding-inline: 10px; }
}
