path { fill: none; stroke-linecap: round; }
.thread { stroke: #b9c6ff1f; stroke-width: 0.16; transition: stroke 0.25s, stroke-width 0.25s; }
.lit { stroke: #f4ecffa0; stroke-width: 0.28; }
.snag { stroke: var(--wrong); stroke-width: 0.7; stroke-dasharray: 1.2 1.3; }
