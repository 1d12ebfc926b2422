@import "stet/look";

@palette { color: #1d4f91; gray: cool }

:root {
  --radius: 8px;
  --desk: light-dark(#eef1f5, #0c1118);
  --signboard: #12233f;
  --safety-line: #f6c324;
  --alarm: light-dark(#c62828, #ff8078);
  --changed: light-dark(#b84a00, #ffb066);
}

body { background: var(--desk) }

/* A need and a destination each have one color, wherever they're shown. */
[data-need=wheelchair] { --need: #1476e0; --on-need: white }
[data-need=bicycle] { --need: #178843; --on-need: white }
[data-need=first_class] { --need: #f6c324; --on-need: #2a2000 }

[data-livery="0"] { --livery: light-dark(#23406e, #3a5f9b) }
[data-livery="1"] { --livery: light-dark(#7c2d5b, #9b4577) }
[data-livery="2"] { --livery: light-dark(#14625f, #237d79) }
[data-livery="3"] { --livery: light-dark(#7a4518, #925a28) }

/* A tab that was scrolled out of sight would hide its warning too. */
[role=tablist] { flex-wrap: wrap; gap: 0 min(1.25rem, 3vw) }

/* The moved list and the assists have the same frame. */
.result-list { --background: var(--card); margin: 0; padding: 1rem 1.25rem; border: 1px solid var(--border); border-radius: 12px; background: var(--card) }
.result-list > header { display: flex; flex-wrap: wrap; align-items: center; justify-content: space-between; gap: 0.5rem; margin-bottom: 0.75rem }
.result-list h2 { margin: 0; font-size: 1.05rem; overflow-wrap: anywhere }
.result-list > .muted { margin: 0 }
.result-list small { display: block; color: var(--muted-foreground); font-size: 0.8rem; font-weight: 400; text-wrap-style: balance }

@media print {
  body { background: none }
  :root .screen-only { display: none }
  * { print-color-adjust: exact }
}
