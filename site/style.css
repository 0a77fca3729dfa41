@import "stet/look";
@palette { color: #35d6b4; gray: cool }

/* src/scene/colors.stet has the same colors for the map. */
:root {
  --font-size: 14px;
  --spacing: 3.5px;
  --sea: #06101f;
  --panel: #0c1422;
  --rule: #1e2a3d;
  --moving: #eaf6ff;
  --waiting: #ffa630;
  --stuck: #b04a6e;
  --gridlock: #ff2e2e;
}
.timed { --tint: #a9c1e0; }
.sensing { --tint: #35d6b4; }
.roundabout { --tint: #a585ff; }

body { margin: 0; background: var(--panel); }
main { display: grid; grid-template: auto minmax(0, 1fr) / 320px minmax(0, 1fr); height: 100dvh; }
main > header { padding: 14px 16px 10px; }
h1 { margin: 0 0 4px; font-size: 1.3rem; }
header p { margin: 0; color: var(--muted-foreground); line-height: 1.35; }

.stage {
  grid-area: 1 / 2 / 3;
  display: grid;
  grid-template: auto minmax(0, 1fr) / minmax(0, 1fr);
  border-left: 1px solid var(--rule);
}
.toolbar { display: flex; flex-wrap: wrap; justify-content: space-between; gap: 8px; padding: 10px 14px; }
.paints { display: flex; flex-wrap: wrap; gap: 6px; }
.paint { border: 1px solid var(--rule); background: none; }
.paint svg { color: var(--tint, white); }
.paint[aria-pressed="true"] {
  border-color: var(--tint, white);
  color: white;
  background: color-mix(in srgb, var(--tint, white) 22%, transparent);
}

.map { position: relative; overflow: hidden; border-top: 1px solid var(--rule); background: var(--sea); }
#map { position: absolute; width: 100%; height: 100%; outline-offset: -2px; cursor: crosshair; touch-action: none; }
.no-gpu { position: absolute; inset: 45% 0 auto; text-align: center; }

@media (max-width: 760px) {
  main { display: block; height: auto; }
  .stage { border: none; }
  .map { height: min(78vw, 70dvh); }
  .paint { flex: 1 0 40%; }
}
