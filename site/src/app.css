.lake { position: relative; isolation: isolate; overflow: clip; overflow-anchor: none; background: none; }

header {
  display: flex;
  align-items: start;
  justify-content: space-between;
  gap: 0.5rem;
  height: var(--horizon);
  padding: 1rem 1.5rem 0;
}

/* They're centered on the window, so a scroll bar that comes or goes doesn't move them. */
header, main { max-width: 104rem; margin-inline: max(0px, 50vw - 52rem) auto; }

h1 { font-size: clamp(1.3rem, 2.7vw, 2.4rem); font-style: italic; line-height: 1.1; }
hgroup p { margin: 0.2rem 0 0; color: #e6defa; font-size: 0.86rem; text-shadow: 0 1px 4px var(--ink); }

/* This is the widest layout. The others are in layouts.css. */
main {
  display: grid;
  grid-template: "players board chart" / 19rem minmax(0, 1fr) 16.5rem;
  /* The ring and the buttons stay still, however long the panels are. */
  align-items: start;
  gap: 1.25rem;
  padding: 0.6rem 1.5rem;
}

.players { grid-area: players; display: grid; gap: 0.5rem; }
aside { grid-area: chart; display: grid; grid-template-columns: repeat(auto-fit, minmax(11.2rem, 1fr)); gap: 0.5rem; }
.players, aside { z-index: 1; }

.board {
  grid-area: board;
  justify-self: center;
  width: min(100%, max(26rem, 100dvh - var(--horizon) - 1.4rem));
}
