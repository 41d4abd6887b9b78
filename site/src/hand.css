.hand { display: grid; gap: 0.5rem; transition: border-color 0.3s, box-shadow 0.3s; }
.up { border-color: var(--side); box-shadow: 0 0 22px -8px var(--side); }

header { display: flex; flex-wrap: wrap; align-items: center; gap: 0 0.4rem; color: var(--side); }
h2 { font-size: 1.2rem; }
.left { margin-inline-start: auto; font-size: 0.8rem; font-variant-numeric: tabular-nums; }

.notes { display: grid; grid-template-columns: repeat(3, minmax(0, 1fr)); gap: 0.4rem; }

button {
  display: grid;
  gap: 0;
  justify-items: center;
  height: auto;
  padding: 0.3rem 0;
  border: 1px solid color-mix(in srgb, var(--side) 45%, transparent);
  background: color-mix(in srgb, var(--side) 10%, transparent);
  color: var(--side);
}

button:enabled:hover { border-color: var(--side); }
button:disabled { opacity: 0.7; border-color: transparent; }
button[aria-pressed="true"] { background: var(--side); color: var(--ink); }

b { font: 700 1.4rem/1.15 var(--font-heading); }
small { color: inherit; font-size: 0.7rem; }

@media (forced-colors: active) {
  .up { outline: 3px solid; outline-offset: -3px; }
  button[aria-pressed="true"] { background: CanvasText; color: Canvas; }
}
