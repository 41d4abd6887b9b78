header { display: flex; flex-wrap: wrap; align-items: center; gap: 0.25rem; margin-bottom: 0.5rem; }
h2 { font-size: 1.2rem; }
button { min-width: 5.5rem; }

svg { display: block; width: 100%; }
text { fill: var(--mist); font: 700 13px var(--font-heading); }
.staff { fill: #ffffff0d; }
.entry { fill: var(--mist); }
.note { fill: var(--side); }
.playhead { fill: #ffffff33; }

@media (forced-colors: active) {
  text, .entry, .note { fill: CanvasText; }
  .playhead { fill: none; stroke: Highlight; stroke-width: 2; }
}
