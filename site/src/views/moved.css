.alert { margin: 0 0 0.75rem }

.need { display: flex; align-items: center; gap: 0.5rem }
.target { font-weight: 700 }
.nowhere { color: var(--alarm) }

.moved-passengers:not(:last-child) { margin-bottom: 1.25rem }
.help { overflow-wrap: anywhere }

/* Only where to go now should catch the eye. */
.moved-passengers .was :global(b) { color: inherit; font-weight: 400 }
