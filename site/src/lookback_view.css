.stepper { display: grid; gap: 0.5rem; }

h2 { color: var(--side, inherit); font-size: 1.25rem; outline: none; }
p { margin: 0.15rem 0 0; color: var(--mist); font-size: 0.86rem; line-height: 1.4; }
.caption { margin-top: 0.4rem; font-size: 0.75rem; }

/* There's room for two lines, so that the list below seldom moves from under the pointer. */
.marks { min-height: 2.8em; }

.note-list {
  display: grid;
  grid-template-columns: repeat(4, minmax(0, 1fr));
  gap: 0.25rem;
  margin: 0;
  padding: 0;
  list-style: none;
}

.note-list li { margin: 0; }

.note-list button {
  display: grid;
  place-content: center;
  gap: 0;
  width: 100%;
  height: 2.25rem;
  min-height: 0;
  padding: 0;
  border: 1px solid transparent;
  border-radius: 7px;
  background: color-mix(in srgb, var(--side) 22%, transparent);
  color: var(--side);
  font: 700 0.95rem/1.1 var(--font-heading);
  text-align: center;
}

.note-list small { color: #ffb3c0; font: 600 0.68rem/1 var(--font-sans); }
.note-list .to-come { border-color: color-mix(in srgb, var(--side) 30%, transparent); background: none; }
.note-list button:hover { border-color: var(--side); }
.note-list [aria-current="step"] { border-color: #fff; box-shadow: 0 0 0 1px #fff; }

@media (forced-colors: active) {
  .note-list button[aria-current="step"] { background: CanvasText; color: Canvas; }
  .note-list small { color: inherit; }
}
