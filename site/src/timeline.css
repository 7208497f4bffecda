.timeline { position: relative; margin: 0 1rem 0 5.75rem; padding-bottom: 1.5rem; isolation: isolate }

.lane { --line: 2rem; position: relative; height: 3.25rem }
.lane::before { content: ""; position: absolute; inset: var(--line) 0 auto; border-top: 1px solid var(--ink); opacity: 0.45 }
.name { position: absolute; top: var(--line); left: -5.75rem; translate: 0 -50%; color: var(--ink); font-weight: 600 }

.seal, .ruled-out { position: absolute; top: var(--line); translate: -50% -50%; color: var(--ink) }
.ruled-out { font-size: 1.2rem; line-height: 1; opacity: 0.6; cursor: default }

.seal {
  width: 1.15rem;
  height: auto;
  aspect-ratio: 1;
  min-width: 0.4rem;
  min-height: 0;
  padding: 0;
  border-radius: 50%;
  background: radial-gradient(closest-side, transparent 52%, #fff6 60%, transparent 70%), var(--ink);
  cursor: pointer;
  transition: box-shadow 0.15s;
}

.crowded .seal { width: 0; min-width: max(2px, 0.3%); height: 1.5rem; border-radius: 1px; background: var(--ink) }
.seal:hover, .seal[aria-current] { z-index: 1; box-shadow: 0 0 0 2px var(--sheet), 0 0 0 4px var(--ink) }

.label { position: absolute; bottom: calc(100% + 0.3rem); left: 50%; translate: -50%; font-size: 0.75rem; line-height: 1; white-space: nowrap }
[aria-current] .label { font-weight: 700 }

.axis { position: absolute; inset: 0; z-index: -1 }

.tick {
  position: absolute;
  inset-block: 0;
  display: flex;
  align-items: end;
  translate: -50%;
  background: linear-gradient(var(--rule) 0 0) top center / 1px calc(100% - 1.3rem) no-repeat;
  color: var(--muted-foreground);
  font-size: 0.8rem;
  white-space: nowrap;
}

.cursor { position: absolute; inset-block: 0 1.3rem; width: 2.4rem; translate: -50%; z-index: -1; border-radius: var(--radius); background: var(--highlight) }

@media (prefers-reduced-motion: no-preference) {
  .cursor { transition: left 0.25s }
}

@container (max-width: 44rem) {
  .timeline { margin-inline: 0.75rem }
  .name { top: 0.6rem; left: -0.75rem; background: var(--sheet); font-size: 0.8rem }
  .label { display: none }
  .cursor { width: 1.8rem }
}
