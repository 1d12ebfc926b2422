.need-symbol { flex: none; width: 1.75rem; height: 1.75rem }
.need-disc { color: var(--on-need) }
.need-disc > circle { fill: var(--need) }
.need-disc > text { fill: currentColor; font-size: 13px; font-weight: 800; text-anchor: middle }
