h2 { font-size: 1.6rem; }
form { max-width: none; }
fieldset { display: grid; grid-template-columns: repeat(auto-fit, minmax(5.6rem, 1fr)); gap: 0.4rem; }
fieldset:disabled { opacity: 0.45; }
footer { justify-content: end; }

label {
  position: relative;
  display: flex;
  flex-direction: column;
  align-items: start;
  gap: 0.1rem;
  padding: 0.55rem 0.7rem;
  border: 1px solid #ffffff2e;
  border-radius: var(--radius);
}

label:has(:checked) { border-color: var(--sun); background: #ffbe5c22; box-shadow: 0 0 0 1px var(--sun); }
label:has(:focus-visible) { outline: 2px solid #fff; outline-offset: 2px; }

/* The radio button covers its card unseen, so that it still takes every press and key. */
input { position: absolute; inset: 0; width: 100%; height: 100%; margin: 0; opacity: 0; cursor: pointer; }

b { font: 600 1.1rem var(--font-heading); }
small { color: var(--mist); font-size: 0.75rem; }

@media (forced-colors: active) {
  label:has(:checked) { padding: calc(0.55rem - 4px) calc(0.7rem - 4px); border: 5px solid Highlight; }
}
