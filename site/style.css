@import "stet/look";

@palette { color: #6b4423; gray: warm }

:root {
  --radius: 6px;
  --gutter: clamp(0.6rem, 2vw, 2rem);
  --count-height: 2.75rem;
  --serif: "Iowan Old Style", "Palatino Linotype", Palatino, Georgia, "Liberation Serif", serif;
  --font-heading: var(--serif);
  --desk: light-dark(#f3eee4, #181512);
  --sheet: light-dark(#fffdf8, #221e1a);
  --rule: light-dark(#ddd3c1, #413930);
  --highlight: light-dark(#f6ead0, #3b3020);
  --accent: var(--highlight);
  --secondary: light-dark(#f6efe0, #352e27);
  --julian: light-dark(#a3301f, #f0937f);
  --gregorian: light-dark(#1f5a8a, #8dbde6);
}

html, body { background: var(--desk) }

/* A field that's scrolled to stops short of the count's bar. */
@media (max-width: 56rem) {
  html { scroll-padding-top: calc(var(--count-height) + 2rem) }
}

@media print {
  :root { --count-height: 0rem }
}

/* Each calendar keeps its color wherever it appears. */
.in-julian { --ink: var(--julian) }
.in-gregorian { --ink: var(--gregorian) }

.panel {
  --background: var(--sheet);
  display: flex;
  flex-direction: column;
  gap: 0.9rem;
  min-width: 0;
  padding: 1.1rem 1.25rem 1.25rem;
  border: 1px solid var(--rule);
  border-radius: 10px;
  background: var(--sheet);
}

.panel h2 { font: 600 1.4rem / 1.25 var(--serif); letter-spacing: 0 }
.panel p { margin-block: 0 }
