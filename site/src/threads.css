path { fill: none; stroke-linecap: round; }

/* A thread is as many pixels wide on a phone's small ring as on a large one. */
.thread { stroke: #b9c6ff99; stroke-width: 1.2px; vector-effect: non-scaling-stroke; transition: stroke 0.25s, stroke-width 0.25s; }
.lit { stroke: #fff; stroke-width: 2.8px; }
.snag { stroke: var(--wrong); stroke-width: 0.9; stroke-dasharray: 1.2 1.5; }

@media (forced-colors: active) {
  .thread, .snag { stroke: CanvasText; }
  .lit { stroke-width: 4px; }
}
