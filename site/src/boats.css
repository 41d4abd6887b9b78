.boat { transition: translate 0.4s ease-out; }
.moored { transition: translate 1.2s ease-in-out; }

.rocking { animation: rock 2.8s ease-in-out infinite alternate; }
.second .rocking { animation-delay: -1s; }
.third .rocking { animation-delay: -2.1s; }

.wake { fill: #b9c6ff14; stroke: #b9c6ff40; stroke-width: 0.14; }
.hull { fill: #a9604c; }
.sail { fill: var(--side, #dcdaf2); transition: fill 0.15s; }
text { fill: var(--ink); font: 700 3.4px var(--font-heading); text-anchor: middle; }

@keyframes rock { from { rotate: -3deg; } to { rotate: 3deg; } }

@media (forced-colors: active) { .sail { stroke: CanvasText; stroke-width: 0.3; } }
