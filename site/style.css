@import "stet/look";

@palette { color: #1f62c9; gray: cool }

:root {
  /* Tables and fields always sit on a panel. */
  --background: var(--card);
  /* A step is scanned goods, allowed for another reason, or unexplained. */
  --scanned: light-dark(#1f62c9, #77aefc);
  --allowed: light-dark(#7c45c7, #c2a0f8);
  --unexplained: light-dark(#c92d3d, #ff828c);
  /* An alarm is avoided, needless or unexplained. */
  --avoided: light-dark(#0b7d5a, #4fd3a3);
  --needless: light-dark(#a96400, #f2b04c);
}

html, body { background: light-dark(#f2f4f7, #0d1015); }

/* This takes dropped files, so it reaches the window's foot however short the page is. */
.whole-window { min-height: 100dvh; }

.top { display: flex; flex-wrap: wrap; align-items: center; gap: 0.5rem; padding: 0.55rem 1.5rem; background: var(--card); border-bottom: 1px solid var(--border); }
.name { display: flex; align-items: center; gap: 0.5rem; margin-right: auto; font-size: 1.05rem; font-weight: 650; }
.name svg { color: var(--scanned); }

main { display: grid; grid-template-columns: minmax(0, 1fr) 18.5rem; align-items: start; gap: 1rem; max-width: 110rem; margin: 0 auto; padding: 1rem 1.5rem 3rem; }
main > hgroup { grid-column: 1 / -1; }
.work, .side-panels { display: grid; grid-template-columns: minmax(0, 1fr); gap: 1rem; }

.panel { display: grid; grid-template-columns: minmax(0, 1fr); align-content: start; gap: 0.65rem; padding: 0.85rem 1rem; background: var(--card); border: 1px solid var(--border); border-radius: 12px; }
.panel > header { display: flex; flex-wrap: wrap; align-items: center; justify-content: space-between; gap: 0.35rem 1rem; }
.panel h2 { display: flex; flex-wrap: wrap; align-items: baseline; gap: 0 0.6rem; margin: 0; font-size: 1rem; }
.panel h2 small { font-size: 0.8rem; font-weight: 400; color: var(--muted-foreground); }

.legend { display: flex; flex-wrap: wrap; gap: 0.15rem 1rem; margin: 0; padding: 0; list-style: none; font-size: 0.8rem; color: var(--muted-foreground); }
.legend li { display: flex; align-items: center; gap: 0.35rem; margin: 0; }
.legend b { color: var(--foreground); }

.is-scanned { --tint: var(--scanned); }
.is-allowed { --tint: var(--allowed); }
.is-avoided { --tint: var(--avoided); }
.is-needless { --tint: var(--needless); }
.is-unexplained { --tint: var(--unexplained); }

/* Each outcome has a shape as well as a color. */
.mark { display: inline-block; flex: none; width: 9px; height: 9px; min-width: 0; min-height: 0; padding: 0; border-radius: 1px; background: var(--tint); }
.mark.is-avoided { border-radius: 50%; }
.mark.is-unexplained { transform: rotate(45deg) scale(0.9); }

@media (width < 1100px) {
  main { grid-template-columns: minmax(0, 1fr); padding-inline: 0.75rem; }
  .top { padding-inline: 0.75rem; }
  .side-panels { grid-template-columns: repeat(auto-fit, minmax(15rem, 1fr)); }
}

@media (width < 480px) {
  .top .row { flex: 1 0 100%; justify-content: space-between; gap: 0.25rem; }
  .top .ghost { padding-inline: 0.25rem; }
  .top button svg { display: none; }
}
