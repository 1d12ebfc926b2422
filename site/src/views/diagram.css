.diagram { container-type: inline-size; overflow-x: auto }
.diagram > svg { display: block; width: 100%; height: auto }

@media screen {
  .diagram > svg { min-width: var(--least-width) }
}

.scroll-hint { position: sticky; left: 0; margin: 0; color: var(--muted-foreground); font-size: 0.75rem }

@container (min-width: 640px) {
  .scroll-hint { display: none }
}

text { fill: var(--foreground); text-anchor: middle }

.rail { stroke: var(--muted-foreground); stroke-width: 1.5 }
.edge { fill: var(--safety-line) }
.zone rect { fill: light-dark(#e9edf2, #232c39) }
.zone.alternate rect { fill: light-dark(#d9dfe8, #2e3949) }
.letter { font-size: 30px; font-weight: 800 }
.tick { fill: var(--muted-foreground); font-size: 13px }
.drop rect { fill: var(--alarm); fill-opacity: 0.13 }
.drop text { fill: var(--alarm); font-size: 15px; font-weight: 600 }

.mark line { stroke: var(--alarm); stroke-width: 2 }
.mark path { fill: var(--alarm) }
.mark text { fill: var(--alarm); font-size: 15px; font-weight: 600; text-anchor: start }
.mark.labelled-west text { text-anchor: end }

.stretch path { fill: none; stroke: var(--livery); stroke-width: 1.5 }
.stretch text { font-size: 16px; font-weight: 600 }

.coach { color: white }
.body { fill: var(--livery) }
.locomotive .body { fill: #4a515c }
.locked .body { fill: #737b87 }
.wheel { fill: light-dark(#2b3038, #8b95a3) }
.windows { stroke: white; stroke-opacity: 0.22; stroke-width: 10; stroke-dasharray: 9 3 }
.coach-number { fill: white; font-size: 19px; font-weight: 700 }
.engine-name { fill: white; font-size: 15px }

.door rect { fill: var(--need, #cfd8e5); stroke: white; stroke-width: 1.2 }
.door.unusable rect { fill: white }
.door path { stroke: #e02424; stroke-width: 3; stroke-linecap: round }

.stem { stroke: var(--foreground); stroke-width: 1.5 }

@media (prefers-reduced-motion: no-preference) {
  .coach { transition: transform 0.7s ease-in-out }
}
