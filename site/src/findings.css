.details { display: grid; grid-template-columns: minmax(0, 1fr); gap: 1.25rem; align-items: start }

@container (min-width: 50rem) {
  .details { grid-template-columns: repeat(2, minmax(0, 1fr)) }
  .details > :global(section) { position: sticky; top: 1rem }
}

.panel :is(.lone-smudge, .change) { margin-block: 0.25rem; color: var(--foreground) }

/* On a phone the dates are below the form, so their count is a bar above it. That has a row of its
   own, and then keeps to the top edge of the screen until the form has gone by. */
.jump-track { grid-area: 1 / 1 / 4; align-self: stretch; margin-inline: calc(-1 * var(--gutter)); pointer-events: none }

.jump {
  position: sticky;
  top: 0;
  z-index: 1;
  display: flex;
  width: 100%;
  height: var(--count-height);
  border: solid var(--rule);
  border-width: 1px 0;
  border-radius: 0;
  outline-offset: -4px;
  background: var(--highlight);
  font: 600 1.1rem var(--serif);
  pointer-events: auto;
}

#verdict { outline: 0; scroll-margin-bottom: 70vh }

@media (min-width: 56.01rem), print {
  .jump-track { display: none }
}
