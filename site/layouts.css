/* Every rule of ours that depends on the window's size is here. The sheets beside the views draw
   the widest layout, and each block below changes what's above it.

     Layout          Width       Height     What it's for
     widest          over 1100              The panels, the ring and the chart are side by side.
     two columns     to 1100                The chart goes below.
     large           over 1000              Nothing that's said moves the buttons.
     roomy           over 780    over 500   The buttons have room for two lines.
     one column      to 780                 The panels go below the ring.
     upright tablet  600 to 780  from 900   The ring leaves room for the words.
     narrow phone    to 600
     short phone     to 600      to 760     A narrow phone whose ring leaves room for the words.
     sideways phone  560 to 1000 to 500     The panels are beside the ring again.
     narrowest       to 520                 New game's four rivals take two rows.

   A window can be several of these at once. Under 560 wide there's no room beside the ring, so a
   low window is only a short phone there. From 560 to 600 it's a short phone and a sideways one.

   This sheet comes before the others, so each selector names an outer element to outrank them. */

/* The buttons of Look back are above its words at every size, so they stay still at every step. On
   a large screen the commentary's are too, and both come just after the hands, so Last game is in
   the same place in each. This is done by `order`, which leaves the order of Tab alone. */
.stepper > .button-row { order: -1; }

/* Large */
@media (width > 1000px) {
  .commentary > .button-row, .players > .hand { order: -1; }
  .lake .commentary { align-content: start; }

  /* The hands keep their height as the counts change. */
  .lake .hand { white-space: nowrap; }
  .hand header { flex-wrap: nowrap; }
}

/* Roomy */
@media (width > 780px) and (height > 500px) {
  .lake .button-row > button { min-height: 2.4rem; }
}

/* Two columns */
@media (width <= 1100px) {
  .lake > main { grid-template: "players board" "chart chart" / 18rem minmax(0, 1fr); }

  /* The moon keeps clear of the top buttons. */
  .scenery .crescent { translate: -16px 32px; }
}

/* One column */
@media (width <= 780px) {
  .lake > header { padding: 0.7rem 0.75rem 0; }
  .lake hgroup p { font-size: 0.78rem; text-wrap: balance; }
  .lake > main { grid-template: "board" "players" "chart" / minmax(0, 1fr); gap: 0.6rem; padding: 0.5rem; }
  .lake .commentary { min-height: 8.8rem; }
}

/* One column, or a sideways phone. The two hands share a row. */
@media (width <= 780px), (560px <= width <= 1000px) and (height <= 500px) {
  .lake .players { grid-template-columns: repeat(2, minmax(0, 1fr)); }
  .players > :not(.hand) { grid-column: 1 / -1; }
}

/* Upright tablet */
@media (600px <= width <= 780px) and (height >= 900px) {
  .lake { --horizon: 104px; }
  .lake .board { max-width: calc(100dvh - var(--horizon) - 19rem); }
}

/* Narrow phone */
@media (width <= 600px) {
  .scenery .crescent { translate: -44px 44px; }
}

/* Narrow or sideways phone */
@media (width <= 600px), (560px <= width <= 1000px) and (height <= 500px) {
  .ring .beat-number { font-size: 2.8px; }
  .lake .hand { padding: 0.5rem; }
  .hand .notes { gap: 0.25rem; }
  .hand .left { flex-basis: 100%; }
  .hand small { font-size: 0.62rem; }

  /* The buttons of a finished game are as high as they can be. */
  .commentary:has(.result) { align-content: start; }
}

/* Short or sideways phone. It has to show the ring, the notes and the reason for a refusal at once. */
@media (width <= 600px) and (height <= 760px), (560px <= width <= 1000px) and (height <= 500px) {
  .lake hgroup p { display: none; }
  .hand header { gap: 0.2rem; }
  .hand h2 { font-size: 0.95rem; }
  .hand .left { flex-basis: auto; font-size: 0.68rem; }
  .hand small { display: none; }
}

/* Short phone */
@media (width <= 600px) and (height <= 760px) {
  .lake { --horizon: 84px; }
  .lake .board { max-width: max(19rem, 100dvh - var(--horizon) - 8.5rem); }

  /* The screen ends among the buttons, and their labels take two lines. */
  .lake .commentary { gap: 0.35rem; min-height: 8rem; padding-block: 0.5rem; }
}

/* Sideways phone. A ring of 19rem has lilies that are 44px wide. */
@media (560px <= width <= 1000px) and (height <= 500px) {
  .lake { --horizon: 48px; }
  .lake > header { align-items: center; padding: 0 0.75rem; }
  .lake .board { width: 100%; max-width: none; }

  .lake > main {
    --ring: max(19rem, min(55vw, 100dvh - var(--horizon) - 0.5rem));
    grid-template: "board players" "chart chart" / var(--ring) minmax(0, 1fr);
    gap: 0.6rem;
    padding: 0.25rem 0.5rem;
  }
}

/* Narrowest */
@media (width <= 520px) {
  dialog .rivals { grid-template-columns: 1fr 1fr; }
}
