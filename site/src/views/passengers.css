.passengers { margin: 0; padding: 0; border: 0; font-size: 0.875rem }
h3 { margin: 0 0 0.35rem; font-size: 0.95rem }
ul { margin: 0; padding: 0; list-style: none }

li {
  display: grid;
  grid-template-columns: repeat(3, minmax(0, 1fr));
  align-items: center;
  gap: 0 1.25rem;
  margin: 0;
  padding: 0.4rem 0;
  border-top: 1px solid var(--border);
}

.who { display: flex; align-items: center; gap: 0.5rem; white-space: normal; overflow-wrap: anywhere }
.whereabouts, .marks { overflow-wrap: anywhere }
small { display: block; color: var(--muted-foreground); font-size: 0.8rem }
.unplaced, .clash { color: var(--alarm) }
.marks p { margin: 0; font-size: 0.8rem; font-weight: 600 }
.reserved { color: var(--changed) }

@media (max-width: 40rem) {
  li { grid-template-columns: minmax(0, 1fr) }
  li > .whereabouts, li > .marks { padding-left: 2.25rem }
}
