.alert { margin: 0 0 0.75rem }

.need { display: flex; align-items: center; gap: 0.5rem }
.target { font-weight: 700 }
.nowhere { color: var(--alarm) }
