@import "stet/look";
@palette { color: #35d6b4; gray: cool }

/* src/scene/colors.stet has the same colors for the map. */
:root {
  --font-size: 14px;
  --spacing: 3.5px;
  --sea: #06101f;
  --panel: #0c1422;
  --rule: #1e2a3d;
  --moving: #eaf6ff;
  --waiting: #ffa630;
  --stuck: #b04a6e;
  --gridlock: #ff2e2e;
}
.timed { --tint: #a9c1e0; }
.sensing { --tint: #35d6b4; }
.roundabout { --tint: #a585ff; }

body { margin: 0; background: var(--panel); }
main { display: grid; grid-template: auto minmax(0, 1fr) / 320px minmax(0, 1fr); height: 100dvh; background: none; }
main > header { padding: 14px 16px 10px; }
h1 { margin: 0 0 4px; font-size: 1.3rem; }
header p { margin: 0; color: var(--muted-foreground); line-height: 1.35; }

.stage {
  grid-area: 1 / 2 / 3;
  display: grid;
  grid-template: auto minmax(0, 1fr) auto / minmax(0, 1fr);
  border-left: 1px solid var(--rule);
}
.toolbar { display: flex; flex-wrap: wrap; justify-content: space-between; gap: 8px; padding: 10px 14px; }
.paints { display: flex; flex-wrap: wrap; gap: 6px; }
.paint { border: 1px solid var(--rule); background: none; }
.paint svg { color: var(--tint, white); }
.paint[aria-pressed="true"] {
  border-color: var(--tint, white);
  color: white;
  background: color-mix(in srgb, var(--tint, white) 22%, transparent);
}

.map { position: relative; container-type: size; overflow: hidden; border-top: 1px solid var(--rule); background: var(--sea); }
#map { position: absolute; width: 100%; height: 100%; outline-offset: -2px; cursor: crosshair; touch-action: none; }
#map-help { position: absolute; bottom: 8px; left: 8px; margin: 0; padding: 1px 9px; border-radius: 10px; font-size: 12px; background: #060c18e6; pointer-events: none; }
#map:not(:focus-visible) ~ #map-help { display: none; }
.no-gpu { position: absolute; inset: 45% 0 auto; text-align: center; }

.district {
  position: absolute;
  translate: -50% -0.5lh;
  padding: 0 9px;
  border-radius: 10px;
  font-size: 12px;
  line-height: 18px;
  text-align: center;
  white-space: nowrap;
  color: #dfe8f5;
  background: #060c18e6;
  pointer-events: none;
}
.district span { font-variant-numeric: tabular-nums; opacity: 0.8; }
.district.locked { color: white; background: #c4161f; }
@container (width < 800px) or (height < 540px) {
  .district.locked span { display: block; }
}
@container (width < 580px) or (height < 390px) {
  .district { padding: 0 5px; font-size: 8px; line-height: 12px; }
}

.key { display: flex; flex-wrap: wrap; justify-content: center; gap: 2px 20px; margin: 0; padding: 6px 14px; }
.key li { display: flex; align-items: center; gap: 6px; margin: 0; font-size: 12px; color: var(--muted-foreground); }
.key li::before { content: ""; width: 12px; height: 6px; border-radius: 3px; }
.key .moving::before { background: var(--moving); }
.key .waiting::before { background: var(--waiting); }
.key .stuck::before { background: var(--stuck); }
.key .ring::before { height: 12px; border: 2px solid var(--gridlock); }

aside { overflow-y: auto; }
aside section { display: grid; gap: 8px; padding: 12px 16px; border-top: 1px solid var(--rule); }
.spread { display: flex; align-items: center; justify-content: space-between; gap: 8px; }
.figures { display: grid; grid-template-columns: repeat(3, 1fr); gap: 4px; margin: 0; }
.figures > div { display: block; }
.figures dt { font-size: 11.5px; font-weight: normal; white-space: nowrap; color: var(--muted-foreground); }
.figures dd { margin: 0; font-size: 17px; font-weight: 600; font-variant-numeric: tabular-nums; color: var(--tint, inherit); }
figure { margin: 0; }
figure svg { display: block; width: 100%; overflow: visible; border-bottom: 1px solid var(--rule); }
figure polygon { fill: #17233a; }
figure polyline { fill: none; stroke: var(--tint); stroke-width: 1.5; stroke-linejoin: round; }
figcaption { margin-top: 2px; font-size: 11.5px; color: var(--muted-foreground); }
.alarm { --tint: #ff6b6b; }

.lens { position: relative; }
#lens { display: block; width: 100%; aspect-ratio: 4 / 3; border-radius: 8px; background: var(--sea); }
.lens h2 { position: absolute; top: 6px; left: 6px; }
.ride { position: absolute; right: 6px; bottom: 6px; display: flex; align-items: center; gap: 6px; }
.lens h2, .ride span { margin: 0; padding: 1px 8px; border-radius: 10px; font-size: 11.5px; background: #060c18d0; }
.scores { grid-template-columns: repeat(4, 1fr); }
.scores > div { padding: 1px 0; border: 1px solid var(--rule); border-radius: 6px; text-align: center; line-height: 1.3; }
.scores .coming { border-color: #3dff7a; }
.scores .green { --tint: #3dff7a; border-color: var(--tint); background: #3dff7a1c; }
aside small { font-size: 11.5px; }

dialog.compare { width: 1180px; max-width: calc(100vw - 16px); max-height: calc(100dvh - 16px); margin: 8px auto auto; padding: 0 16px 16px; scroll-padding-top: 100px; background: var(--panel); }
.compare > header { position: sticky; top: 0; z-index: 5; display: flex; flex-wrap: wrap; align-items: center; justify-content: space-between; gap: 4px 20px; margin: 0; padding: 10px 0; background: var(--panel); }
.compare h2 { flex: none; min-width: 8em; margin: 0; font-variant-numeric: tabular-nums; }
.compare > p { margin: 6px 0; font-size: 12px; }
.compare > p span { color: var(--tint); }
.time-picker { display: flex; flex: 1; align-items: center; gap: 10px; }
.time-picker input { flex: 1; min-width: 0; }
.runs { margin: 0; }
.runs tr { --row-background: var(--panel); }
.runs th { font-size: 12px; white-space: normal; background: var(--panel); }
.runs td { padding-block: 3px; }
.runs mark { margin: 0 -5px; padding: 2px 5px; border-radius: 5px; font-weight: 700; color: #3dff7a; background: #3dff7a24; }
.run { display: flex; align-items: center; gap: 10px; line-height: 1.2; }
.run svg { flex: none; width: 72px; height: 48px; border-radius: 3px; shape-rendering: crispEdges; }
.run path { fill: var(--tint); }
.run small { display: block; font-size: 11.5px; font-weight: normal; }
.run-actions { display: grid; gap: 2px; }

/* Runs that are alike lie on top of each other, so the later lines have gaps to see through. */
.line-0 { --tint: #4fc3ff; }
.line-1 { --tint: #ffa630; stroke-dasharray: 12 4; }
.line-2 { --tint: #ff7ac8; stroke-dasharray: 7 4; }
.line-3 { --tint: #c8f04a; stroke-dasharray: 9 4 2 4; }
.line-4 { --tint: #ff6b6b; stroke-dasharray: 4 5; }
.line-5 { --tint: #ffffff; stroke-dasharray: 2 4; }
.arrivals figcaption { display: flex; flex-wrap: wrap; gap: 2px 14px; font-size: 12px; color: inherit; }
.arrivals figcaption span { display: flex; align-items: center; gap: 5px; color: var(--tint); }
.arrivals figcaption svg { width: 28px; }
.arrivals svg { border: none; }
.arrivals polyline { stroke-width: 2; vector-effect: non-scaling-stroke; }
.plot { position: relative; height: 180px; margin: 24px 18px 20px 62px; }
.plot > *, .plot small { position: absolute; }
.plot svg { height: 100%; }
.plot small { line-height: 14px; white-space: nowrap; color: var(--muted-foreground); }
.plot .count { width: 100%; border-top: 1px solid var(--rule); }
.plot .count small { right: calc(100% + 6px); top: -7px; }
.plot .time, .plot .chosen { height: 100%; border-left: 1px solid var(--rule); }
.plot .time small { top: calc(100% + 8px); translate: -50%; }
.plot .chosen { border-color: white; }
.plot .chosen small { bottom: calc(100% + 8px); translate: -50%; font-weight: 700; color: white; }

/* They would lie over the comparison, which has the same news. */
main:has(.compare) .toasts { display: none; }
.toasts { --toasts-inset: auto auto 8px 8px; max-width: 304px; }

@media (max-width: 760px) {
  main { display: block; height: auto; }
  .stage { border: none; }
  .map { height: min(78vw, 70dvh); }
  .paint { flex: 1 0 40%; }
  .time-picker { order: 1; flex-basis: 100%; }
}
