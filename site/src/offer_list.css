ul { margin: 0; padding: 0; list-style: none }

li {
  display: flex;
  flex-wrap: wrap;
  align-items: center;
  gap: 0.5rem 1.5rem;
  margin: 0;
  padding-block: 0.75rem;
  border-top: 1px solid var(--rule);
}

li > div { flex: 1 1 18rem }
h3 { margin-bottom: 0.15rem; font: 600 1rem var(--font-sans) }
li p { color: var(--muted-foreground); font-size: 0.85rem }
button { min-width: 8.5rem }
