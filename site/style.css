@import "stet/look";

@palette { color: #8f9bff }

:root {
  color-scheme: dark;
  --font-heading: "Iowan Old Style", "Palatino Linotype", Palatino, Georgia, "Liberation Serif", serif;
  --radius: 10px;
  --sun: #ffbe5c;
  --moon: #a5d5ff;
  --wrong: #ff7088;
  --ink: #131936;
  --mist: #bcc4e8;
  --horizon: clamp(104px, 17vh, 200px);
}

body {
  background: #091029;
  color: #f4f1ff;
}

h1, h2, h3 {
  font-family: var(--font-heading);
  font-weight: 500;
  letter-spacing: 0;
  margin: 0;
}

button:where(:not(.plain, .primary, .ghost)) { background: #aab6ff26; }
button:where(:not(.plain, .primary):enabled:hover) { background: #aab6ff40; }
button.primary { background: var(--sun); color: var(--ink); }
button.primary:hover { background: #ffd38f; }
button.ghost { color: inherit; }

dialog { width: min(36rem, 100vw - 1rem); max-width: none; border: 1px solid #ffffff26; background: #151c47; }

.waters [role="menu"] { border-color: #ffffff26; background: #151c47; }
.waters button { background: none; }
.waters button:focus { background: #aab6ff40; }

@media (forced-colors: active) { .waters button:focus { background: Highlight; color: HighlightText; } }

/* Anything that belongs to a side takes its color from --side. */
.sun { --side: var(--sun); --side-deep: #e8792b; }
.moon { --side: var(--moon); --side-deep: #5d86ea; }

.panel {
  padding: 0.75rem 0.9rem;
  border: 1px solid #ffffff1c;
  border-radius: 14px;
  background: #0b1334e6;
}

/* A press may replace a row of buttons, or move it up or down. So every row has the same five
   columns, and no press leaves another button that changes a game in the column that was pressed.
   A label wraps, and the row never does.

     playing       Hint       -           Undo   -              Last game
     finished      Look back  Play again  Undo   Share          Last game
     shared round  Look back  Hear it     -      Play your own  -
     looking back  Done       Earlier     Later  Try from here  Last game */
.button-row {
  container-type: inline-size;
  display: grid;
  grid-template-columns: 8fr 9fr 8fr 11fr 8fr;
  align-items: start;
  gap: 0.25rem;
  max-width: 34rem;
}

.button-row > button {
  grid-row: 1;
  min-width: 0;
  height: auto;
  padding: 0 0.1rem;
  font-size: min(0.8125rem, 5.2cqi);
  line-height: 1;
  white-space: normal;
  overflow-wrap: anywhere;
}

.button-row .play-again { grid-column: 2; }
.button-row .undo { grid-column: 3; }
.button-row .last-game { grid-column: 5; }

@media (width > 780px) and (height > 500px) { .button-row > button { min-height: 2.4rem; } }

@media (prefers-reduced-motion: reduce) {
  *, ::before, ::after { animation: none !important; transition: none !important; }
}
