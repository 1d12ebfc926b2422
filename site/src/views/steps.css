details { margin: 0; border-top: 1px solid var(--border); border-bottom: 0; font-size: 0.875rem }
summary { padding-bottom: 0; color: var(--muted-foreground) }
ol { margin: 0.75rem 0 0 }
li { margin: 0 0 0.75rem }
p { margin: 0 0 0.3rem; overflow-wrap: anywhere }

.strip { display: flex; align-items: center; gap: 2px; width: fit-content; max-width: 100%; overflow-x: auto }
.strip.eastbound { flex-direction: row-reverse }
.front { flex: none; padding-inline: 0.4rem; color: var(--muted-foreground); font-size: 0.75rem }

.car {
  display: grid;
  flex: none;
  min-width: 2.75rem;
  padding: 0.2rem 0.3rem;
  border-radius: 5px;
  background: var(--livery);
  color: white;
  line-height: 1.15;
  text-align: center;
}

.car.idle { background: #5d6571 }
.car small { color: inherit; font-family: var(--font-mono, monospace); font-size: 0.7rem }
.car :global(svg) { display: inline; width: 0.7rem; height: 0.7rem }
