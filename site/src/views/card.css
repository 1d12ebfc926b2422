.train {
  overflow: hidden;
  border: 1px solid var(--border);
  border-radius: 12px;
  background: var(--card);
  break-inside: avoid;
}

header {
  display: flex;
  align-items: center;
  gap: 1rem;
  margin: 0;
  padding: 0.75rem 1.25rem;
  background: var(--signboard);
  color: white;
}

hgroup { flex: 1; min-width: 0; overflow-wrap: anywhere }
h2 { margin: 0; color: inherit; font-size: 1.35rem }
time { margin-right: 0.25rem; color: var(--safety-line); font-variant-numeric: tabular-nums }
hgroup p { margin: 0; color: #b9c6dc; font-size: 0.875rem }
.cancelled h2 { text-decoration: line-through }

.platform { margin: 0; font-size: 1.75rem; font-weight: 800; line-height: 1; text-align: center }
.platform small { display: block; color: #b9c6dc; font-size: 0.7rem; font-weight: 500; line-height: 1.4 }

.content { display: grid; grid-template-columns: minmax(0, 1fr); gap: 0.9rem; padding: 1rem 1.25rem }

ul { margin: 0; padding: 0; list-style: none }
.status-line { display: flex; align-items: center; gap: 0.5rem }
.changes { display: flex; flex: 1; flex-wrap: wrap; gap: 0.4rem }
.changes li { margin: 0; font-size: 0.85rem; font-weight: 600; white-space: normal }

.needs { display: grid; grid-template-columns: repeat(auto-fit, minmax(13rem, 1fr)); gap: 0.75rem 1.25rem }
.needs section { margin: 0; padding: 0.5rem 0 0; border-top: 3px solid var(--need); font-size: 0.875rem }
.needs h3 { display: flex; align-items: center; gap: 0.5rem; margin: 0 0 0.35rem; font-size: 0.95rem }
.needs li, .needs p { margin: 0.4rem 0 0 }
.needs li { display: flex; align-items: baseline; justify-content: space-between; gap: 0.4rem }
.news { color: var(--changed); font-size: 0.72rem; font-weight: 600 }
.point small { display: block; color: inherit; font-size: inherit; line-height: 1.1 }
.shortage { color: var(--alarm); font-weight: 600 }

.refusal { margin: 0; overflow-wrap: anywhere }

.announcement {
  display: grid;
  grid-template-columns: minmax(0, 1fr) auto;
  align-items: center;
  margin: 0;
  padding: 0.5rem 0.5rem 0.75rem 0.9rem;
  border: 0;
  border-radius: var(--radius);
  background: var(--desk);
}

.announcement h3 { display: flex; align-items: center; gap: 0.5rem; margin: 0; font-size: 0.875rem }
.announcement h3 :global(svg) { width: 1rem; height: 1rem }
.announcement p { grid-column: 1 / -1; margin: 0.3rem 0 0; font-size: 0.925rem; overflow-wrap: anywhere }
