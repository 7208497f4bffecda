.details { display: grid; grid-template-columns: minmax(0, 1fr); gap: 1.25rem; align-items: start }

@container (min-width: 50rem) {
  .details { grid-template-columns: repeat(2, minmax(0, 1fr)) }
}
