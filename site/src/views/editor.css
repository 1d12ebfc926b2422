.sheet {
  --code-min-height: 9rem;
  --code-max-height: 55vh;
  display: grid;
  grid-template-columns: minmax(0, 1fr);
  gap: 0.75rem;
  padding-top: 0.75rem;
}

.introduction { margin: 0; color: var(--muted-foreground); font-size: 0.85rem }

.problem-dot { display: inline-block; width: 0.5rem; height: 0.5rem; border-radius: 50%; background: var(--alarm) }

.problems { margin: 0; padding: 0; list-style: none; font-size: 0.85rem; overflow-wrap: anywhere }

.problems li {
  margin: 0 0 0.4rem;
  padding: 0.4rem 0.6rem;
  border-left: 3px solid var(--alarm);
  background: color-mix(in srgb, var(--alarm) 9%, transparent);
}

@media (max-width: 60rem) {
  .sheet { --code-min-height: 5.5rem }
}
