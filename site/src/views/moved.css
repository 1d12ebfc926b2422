.moved { --background: var(--card); margin: 0; padding: 1rem 1.25rem; border: 1px solid var(--border); border-radius: 12px; background: var(--card) }
header { display: flex; flex-wrap: wrap; align-items: center; justify-content: space-between; gap: 0.5rem; margin-bottom: 0.75rem }
h2 { margin: 0; font-size: 1.05rem }
p { margin: 0 }
.alert { margin-bottom: 0.75rem }

small { display: block; color: var(--muted-foreground); font-size: 0.8rem; font-weight: 400; text-wrap-style: balance }
.need { display: flex; align-items: center; gap: 0.5rem }
.target { font-weight: 700 }
.nowhere { color: var(--alarm) }
