.details { display: grid; grid-template-columns: minmax(0, 1fr); gap: 1.25rem; align-items: start }

@container (min-width: 50rem) {
  .details { grid-template-columns: repeat(2, minmax(0, 1fr)) }
  .details > :global(section) { position: sticky; top: 1rem }
}

.change { color: var(--foreground) }

/* On a phone the dates are below the form, so their count follows the reader down it. */
.jump { position: sticky; bottom: 0.75rem; align-self: end; border-radius: 2rem; box-shadow: 0 0 0 3px var(--desk) }
#verdict { outline: 0; scroll-margin-bottom: 70vh }

@media (min-width: 56.01rem), print {
  .jump { display: none }
}
