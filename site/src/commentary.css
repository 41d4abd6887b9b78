.commentary { display: grid; align-content: space-between; gap: 0.6rem; min-height: 10.6rem; }
h2 { font-size: 1.35rem; }
p { margin: 0.25rem 0 0; color: var(--mist); font-size: 0.86rem; line-height: 1.4; }

.refused { border-color: var(--wrong); }
.refused h2 { color: var(--wrong); }
.refused p { color: inherit; }

.result { color: var(--side); font-size: 1.9rem; font-style: italic; text-shadow: 0 0 18px var(--side-deep); }

@media (max-width: 780px) { .commentary { min-height: 8.8rem; } }

/* On a phone, the buttons of a finished game are as high as they can be. */
@media (max-width: 600px), (max-width: 1000px) and (max-height: 500px) {
  .commentary:has(.result) { align-content: start; }
}

/* On a short one, the screen ends among the buttons, and their labels take two lines. */
@media (max-width: 600px) and (max-height: 760px) {
  .commentary { gap: 0.35rem; min-height: 8rem; padding-block: 0.5rem; }
}

/* Above the words, the buttons stay where they are whatever is said. */
@media (width > 1000px) {
  .commentary { align-content: start; }
  .commentary > :global(.button-row) { order: -1; }
}
