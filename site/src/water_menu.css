.on-water { margin-inline-start: auto; font-size: 0.8125rem; }
.on-water > :global(button) { gap: 0.1rem; padding-inline: 0.5rem 0.3rem; }
.on-water > .name { padding-inline: 0.5rem; color: var(--mist); }

.choice { display: grid; padding-block: 0.25rem; text-align: start; }
small { color: var(--mist); font-size: 0.75rem; }

@media (forced-colors: active) { small { color: inherit; } }
