.lake { position: relative; isolation: isolate; overflow: clip; overflow-anchor: none; background: none; }

header {
  display: flex;
  align-items: start;
  justify-content: space-between;
  gap: 0.5rem;
  height: var(--horizon);
  padding: 1rem 1.5rem 0;
}

/* They're centered on the window, so a scroll bar that comes or goes doesn't move them. */
header, main { max-width: 104rem; margin-inline: max(0px, 50vw - 52rem) auto; }

h1 { font-size: clamp(1.3rem, 2.7vw, 2.4rem); font-style: italic; line-height: 1.1; }
hgroup p { margin: 0.2rem 0 0; color: #e6defa; font-size: 0.86rem; text-shadow: 0 1px 4px var(--ink); }

main {
  display: grid;
  grid-template: "players board chart" / 19rem minmax(0, 1fr) 16.5rem;
  /* The ring and the buttons stay still, however long the panels are. */
  align-items: start;
  gap: 1.25rem;
  padding: 0.6rem 1.5rem;
}

.players { grid-area: players; display: grid; gap: 0.5rem; }
aside { grid-area: chart; display: grid; grid-template-columns: repeat(auto-fit, minmax(11.2rem, 1fr)); gap: 0.5rem; }
.players, aside { z-index: 1; }

.board {
  grid-area: board;
  justify-self: center;
  width: min(100%, max(26rem, 100dvh - var(--horizon) - 1.4rem));
}

/* Look back's buttons take the place of the commentary's, so Last game doesn't move. */
@media (width > 1000px) { .players > :global(.hand) { order: -1; } }

@media (max-width: 1100px) {
  main { grid-template: "players board" "chart chart" / 18rem minmax(0, 1fr); }
}

@media (max-width: 780px) {
  header { padding: 0.7rem 0.75rem 0; }
  hgroup p { font-size: 0.78rem; text-wrap: balance; }
  main { grid-template: "board" "players" "chart" / minmax(0, 1fr); gap: 0.6rem; padding: 0.5rem; }
  .players { grid-template-columns: repeat(2, minmax(0, 1fr)); }
  .players > :global(:not(.hand)) { grid-column: 1 / -1; }
}

/* On an upright tablet, the ring leaves room for the notes and all that's said below it. */
@media (600px <= width <= 780px) and (min-height: 900px) {
  .lake { --horizon: 104px; }
  .board { max-width: calc(100dvh - var(--horizon) - 19rem); }
}

/* A short phone has to show the ring, the notes and the reason for a refusal all at once. */
@media (max-width: 600px) and (max-height: 760px) {
  .lake { --horizon: 84px; }
  .board { max-width: max(19rem, 100dvh - var(--horizon) - 8.5rem); }
  hgroup p { display: none; }
}

/* So does a phone that's held sideways. A ring of 19rem has lilies that are 44px wide. */
@media (560px <= width <= 1000px) and (max-height: 500px) {
  .lake { --horizon: 48px; }
  header { align-items: center; padding: 0 0.75rem; }
  hgroup p { display: none; }

  main {
    --ring: max(19rem, min(55vw, 100dvh - var(--horizon) - 0.5rem));
    grid-template: "board players" "chart chart" / var(--ring) minmax(0, 1fr);
    gap: 0.6rem;
    padding: 0.25rem 0.5rem;
  }

  .board { width: 100%; max-width: none; }
  .players { grid-template-columns: repeat(2, minmax(0, 1fr)); }
  .players > :global(:not(.hand)) { grid-column: 1 / -1; }
}
