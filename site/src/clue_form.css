.clues { padding-top: 0.6rem }
.sheet-name { font: 600 1.2rem var(--serif) }
.fields { display: flex; flex-direction: column; gap: 0.7rem; margin: 0; padding: 0 }

/* The form stays in view only where the window has room for all of it. It scrolls if advice or a
   wide font makes it longer. */
@media (min-width: 56.01rem) and (min-height: 53rem) {
  .clues { position: sticky; top: 0.5rem; max-height: calc(100vh - 1rem); overflow-y: auto }
  .clues > :global(*) { flex-shrink: 0 }
}

.pair { display: grid; grid-template-columns: repeat(2, minmax(0, 1fr)); gap: 0.3rem 0.6rem }
.pair input { width: 100%; font: 1.15rem var(--serif); letter-spacing: 0.04em }
.pair > small, .advice { grid-column: 1 / -1; font-size: 0.8rem }
.pair > small { color: var(--muted-foreground) }

fieldset { --across: 2; display: block; min-width: 0; margin: 0; padding: 0; border: 0 }
fieldset.weekdays { --across: 7 }
fieldset.months { --across: 6 }
legend { margin-bottom: 0.35rem; padding: 0; font-size: inherit; font-weight: 500 }
legend .muted { font-weight: 400 }

.choices { display: grid; grid-template-columns: repeat(var(--across), minmax(0, 1fr)); gap: 4px }

.choice {
  position: relative;
  display: block;
  padding: 0.4rem 0.1rem;
  border: 1px solid var(--rule);
  border-radius: var(--radius);
  line-height: 1.2;
  text-align: center;
}

/* Tiles that are as wide as their words need fewer rows, which keeps the form short. */
.fitted .choices { display: flex; flex-wrap: wrap }
.fitted .choice { flex: auto; padding-inline: 0.3rem }

.choice small { display: block; color: inherit; font-size: 0.72rem; opacity: 0.8 }

/* The real checkbox covers its tile unseen, so that it keeps its keys and its role. */
.choice input { position: absolute; inset: 0; width: 100%; height: 100%; margin: 0; opacity: 0; cursor: pointer }
.choice:hover { background: var(--highlight) }
.choice:has(:checked) { border-color: var(--primary); background: var(--primary); color: var(--primary-foreground) }
.choice:has(:focus-visible) { outline: 2px solid var(--ring); outline-offset: 1px }

@media (forced-colors: active) {
  .choice:has(:checked) { border: 3px solid Highlight }
}

@media (max-width: 56rem) {
  .clues { grid-area: 3 / 1 }

  /* It takes the place of the count and the picture, so that the form below hardly moves. */
  #unfinished { grid-area: 1 / 1 / 3; gap: 0.4rem; min-height: 11rem }
}
