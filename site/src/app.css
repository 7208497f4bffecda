.page { max-width: 92rem; margin-inline: auto; padding: 1.25rem var(--gutter) 3rem }

header {
  display: flex;
  flex-wrap: wrap;
  align-items: center;
  justify-content: space-between;
  gap: 0.75rem 2rem;
  margin-bottom: 1.25rem;
}

header :global(button:not([role=menuitem])) { border: 1px solid var(--rule) }

h1 { font-size: 2rem; font-weight: 600 }

main { display: grid; grid-template-columns: 23rem minmax(0, 1fr); gap: 1.25rem; align-items: start }
.findings { display: grid; grid-template-columns: minmax(0, 1fr); gap: 1.25rem; container-type: inline-size }
.example { margin: 0 0 -0.5rem; color: var(--muted-foreground) }
.example strong { color: var(--foreground) }

@media (max-width: 56rem) {
  /* The findings join the form in one column. Its first three rows are the count of dates, the
     letter's picture and the form. */
  main { grid-template: var(--count-height) / minmax(0, 1fr); row-gap: 1rem; container-type: inline-size }
  .findings { display: contents; container-type: normal }
}
