@import "stet/look";
@import "./layouts.css";

@palette { color: #8f9bff }

:root {
  color-scheme: dark;
  --font-heading: "Iowan Old Style", "Palatino Linotype", Palatino, Georgia, "Liberation Serif", serif;
  --radius: 10px;
  --sun: #ffbe5c;
  --moon: #a5d5ff;
  --wrong: #ff7088;
  --ink: #131936;
  --mist: #bcc4e8;
  --horizon: clamp(104px, 17vh, 200px);
}

body {
  background: #091029;
  color: #f4f1ff;
}

h1, h2, h3 {
  font-family: var(--font-heading);
  font-weight: 500;
  letter-spacing: 0;
  margin: 0;
}

button:where(:not(.plain, .primary, .ghost)) { background: #aab6ff26; }
button:where(:not(.plain, .primary):enabled:hover) { background: #aab6ff40; }
button.primary { background: var(--sun); color: var(--ink); }
button.primary:hover { background: #ffd38f; }
button.ghost { color: inherit; }

dialog { width: min(36rem, 100vw - 1rem); max-width: none; border: 1px solid #ffffff26; background: #151c47; }

.waters [role="menu"] { border-color: #ffffff26; background: #151c47; }
.waters button { background: none; }
.waters button:focus { background: #aab6ff40; }

@media (forced-colors: active) { .waters button:focus { background: Highlight; color: HighlightText; } }

/* Anything that belongs to a side takes its color from --side. */
.sun { --side: var(--sun); --side-deep: #e8792b; }
.moon { --side: var(--moon); --side-deep: #5d86ea; }

.panel {
  padding: 0.75rem 0.9rem;
  border: 1px solid #ffffff1c;
  border-radius: 14px;
  background: #0b1334e6;
}

@media (prefers-reduced-motion: reduce) {
  *, ::before, ::after { animation: none !important; transition: none !important; }
}
