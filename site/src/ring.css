.ring { position: relative; aspect-ratio: 1; user-select: none; }

svg { display: block; width: 100%; height: 100%; overflow: visible; pointer-events: none; }
text { text-anchor: middle; dominant-baseline: central; }

.current { fill: none; stroke: #9fb4ff10; stroke-width: 11; }
.beat-number { fill: var(--mist); font-size: 2.1px; }

.pad {
  position: absolute;
  width: 14.6%;
  height: 14.6%;
  min-height: 0;
  padding: 0;
  translate: -50% -50%;
  border-radius: 50%;
  background: none;
  opacity: 1;
  touch-action: manipulation;
  transition: scale 0.15s;
}

.pad[aria-disabled="true"] { cursor: default; }
.pad.fits:hover { scale: 1.07; }

.halo { fill: none; stroke: transparent; stroke-width: 1.6; transition: stroke 0.25s; }
.fits .halo { stroke: var(--side); }
.hinted .halo { stroke: #fff; stroke-width: 5; filter: drop-shadow(0 0 10px #fff); }
.at-fault .halo { stroke: var(--wrong); stroke-width: 4; fill: #ff708830; }

.leaf { fill: #17494f; stroke: #2a6f6b; }
.heart { fill: #fff6d8; }
.rest { fill: #9ccbc4; font: italic 22px var(--font-heading); }

.petal { transition: opacity 0.2s, transform 0.2s, visibility 0.2s; }
.petal path { fill: color-mix(in srgb, var(--side) 84%, #17494f); stroke: #0e3038; transition: fill 0.2s; }
.petal text { fill: var(--ink); font-size: 14px; font-weight: 600; letter-spacing: -0.5px; }
.petal.held path { fill: color-mix(in srgb, var(--side) 55%, #fff); }
.petal.marked path { fill: #fff; stroke: var(--ink); stroke-width: 2.5; }
.petal.loose path { fill: #123a44; stroke: var(--side); stroke-dasharray: 3 2.5; }
.petal.loose text { fill: var(--side); }
.petal.fallen { opacity: 0; visibility: hidden; transform: translateY(-26px) rotate(24deg); transition-duration: 1s; }
.star { fill: #fff; stroke: var(--ink); stroke-width: 5; stroke-linejoin: round; paint-order: stroke; }

.lantern { animation: kindle 0.5s ease-out; }
.preview { opacity: 0.8; scale: 0.85; }
.pad:has(.preview) .petal { opacity: 0; transition-duration: 0.1s; }
.lamp text { fill: var(--ink); font: 700 31px var(--font-heading); }
.pool { fill: var(--side); opacity: 0.22; }
.paper { fill: var(--side-deep); filter: drop-shadow(0 0 13px var(--side)); }
.inner { fill: var(--side); }
.flame { fill: #fffdf0; filter: blur(5px); }
.frame { fill: #3b2a3c; }

.lamp { transition: scale 0.6s, filter 0.6s; }
.sung .lamp { scale: 1.2; filter: brightness(1.2); transition-duration: 0.08s; }

.ripple {
  --reach: 2.2;
  fill: none;
  stroke: var(--side);
  stroke-width: 1.5px;
  vector-effect: non-scaling-stroke;
  opacity: 0;
  transform-box: fill-box;
  transform-origin: center;
  animation: spread 2.5s ease-out;
}

.ripple.snippet { animation-duration: 0.85s; }
.ripple.finale { --reach: 7; }

@keyframes spread { from { opacity: 0.8; } to { scale: var(--reach); } }
@keyframes kindle { from { opacity: 0; scale: 0.3; } 70% { scale: 1.1; } }

/* A high-contrast theme leaves a drawing's colors alone, and they were chosen for dark water. */
@media (forced-colors: active) {
  .beat-number { fill: CanvasText; }
  .fits .halo { stroke: CanvasText; stroke-width: 4; }
  .hinted .halo { stroke: Highlight; stroke-width: 10; filter: none; }
  .at-fault .halo { fill: none; stroke: CanvasText; stroke-width: 8; stroke-dasharray: 12 7.2; }
}
