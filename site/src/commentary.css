.commentary { display: grid; align-content: space-between; gap: 0.6rem; min-height: 10.6rem; }
h2 { font-size: 1.35rem; }
p { margin: 0.25rem 0 0; color: var(--mist); font-size: 0.86rem; line-height: 1.4; }

.refused { border-color: var(--wrong); }
.refused h2 { color: var(--wrong); }
.refused p { color: inherit; }

.result { color: var(--side); font-size: 1.9rem; font-style: italic; text-shadow: 0 0 18px var(--side-deep); }
