h3 { margin-bottom: 0.8rem; color: var(--ink); font: italic 600 1.2rem var(--serif) }
h4 { margin-bottom: 0.25rem; font: inherit; font-weight: 600; line-height: 1.5rem }
strong { color: var(--ink); white-space: nowrap }

.panel .sweden { margin-bottom: 1rem; padding-left: 0.7rem; border-left: 3px solid var(--ink) }

ol { display: grid; gap: 1rem; margin: 0; padding: 0; list-style: none }
li { position: relative; margin: 0; padding-left: 2.1rem; counter-increment: step }

li::before {
  content: counter(step);
  position: absolute;
  left: 0;
  width: 1.5rem;
  border-radius: 50%;
  background: var(--highlight);
  font: 600 0.95rem / 1.5rem var(--serif);
  text-align: center;
}

.reply-step .place-note { margin-bottom: 0.25rem; color: var(--muted-foreground) }

.sum { display: block; font-variant-numeric: tabular-nums }
.sum div { display: flex; justify-content: space-between; align-items: end; gap: 1rem; padding-block: 0.1rem }
.sum dt { color: var(--muted-foreground); font-weight: inherit }
.sum .total { margin-top: 0.2rem; border-top: 1px solid; border-bottom: 3px double; font-weight: 600 }
.total dt { color: inherit }

.week { display: flex; gap: 3px; margin-top: 0.4rem; color: var(--muted-foreground); font-size: 0.72rem }
.week span { flex: 1; padding-block: 0.2rem; border: 1px solid var(--rule); border-radius: 4px; text-align: center }
.week .found { border-color: var(--ink); background: var(--ink); color: var(--sheet); font-weight: 600 }

.citation {
  display: flex;
  align-items: center;
  justify-content: space-between;
  gap: 0.5rem;
  margin-top: 1.1rem;
  padding: 0.5rem 0.5rem 0.7rem 0.9rem;
  border-radius: var(--radius);
  background: var(--highlight);
}

.citation h4 { margin: 0 }
cite { font: 1.05rem / 1.3 var(--serif) }
