h2 { font-size: 1.2rem; }
p { margin: 0.1rem 0 0.2rem; color: var(--mist); font-size: 0.78rem; line-height: 1.35; }

table { width: 100%; table-layout: fixed; border-collapse: separate; border-spacing: 2px; }
tr, th, td { height: auto; padding: 0; border: 0; background: none; text-align: center; }
th { color: var(--side); font: 700 0.95rem var(--font-heading); }

.square {
  display: grid;
  place-content: center;
  width: 100%;
  height: 1.55rem;
  min-height: 0;
  padding: 0;
  border-radius: 5px;
  background: #ff708814;
  color: #ff93a5;
  font-size: 0.85rem;
}

.square:hover { box-shadow: 0 0 0 1px currentColor; }
.allowed { background: #22625f; color: #c9f7e6; }
.at-fault { background: var(--wrong); color: var(--ink); box-shadow: 0 0 12px var(--wrong); }

@media (forced-colors: active) { .at-fault { border: 5px solid Highlight; } }
