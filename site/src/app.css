header {
  display: flex;
  align-items: center;
  gap: 0.75rem;
  padding: 0.6rem 1.25rem;
  border-bottom: 4px solid var(--safety-line);
  background: var(--signboard);
  color: white;
}

.logo { flex: none; width: 1.9rem; height: 1.9rem; color: var(--safety-line) }
hgroup { flex: 1; min-width: 0 }
h1 { margin: 0; color: inherit; font-size: 1.15rem; line-height: 1.25 }
hgroup p { margin: 0; color: #b9c6dc; font-size: 0.8rem }

aside { padding: 0.5rem 1.25rem 1.25rem; background: var(--card) }
main { padding: 0.5rem 1.25rem 2rem }
.divider { display: none }

/* On a wide screen the two sides scroll separately. */
@media screen and (min-width: 60rem) {
  .page {
    display: grid;
    grid-template: auto minmax(0, 1fr) / min(var(--editor-width), 60vw) 5px minmax(0, 1fr);
    height: 100dvh;
  }

  header { grid-column: 1 / -1 }
  aside, main { position: relative; overflow-y: auto }
  .divider { display: block; border-left: 1px solid var(--border); cursor: col-resize }
  .divider:hover, .divider:focus-visible { background: var(--primary) }
}

@media (max-width: 40rem) {
  hgroup p { display: none }
  header, aside, main { padding-inline: 0.75rem }
}

@media print {
  header, aside { display: none }
  main { padding: 0 }
}
