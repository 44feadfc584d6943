p { margin: 0; font-size: 0.85rem; }
p b { color: var(--avoided); }

.causes { display: grid; margin: -0.25rem -0.5rem; }
.cause { display: grid; grid-template-columns: 1fr auto; gap: 0.15rem; padding: 0.25rem 0.5rem 0.4rem; border-radius: 6px; font-size: 0.85rem; text-align: left; }
.cause:hover, .cause.chosen { background: var(--muted); }
.bar { grid-column: 1 / -1; display: flex; gap: 1px; height: 7px; }
.bar span { min-width: 2px; border-radius: 2px; background: var(--tint); }

.waiting { gap: 0.35rem; }
input { width: 100%; margin: 0; accent-color: var(--avoided); }
svg { width: 100%; font-size: 11px; }
text { fill: var(--muted-foreground); }
circle { fill: var(--avoided); stroke: var(--card); stroke-width: 2; }
.ceiling { stroke: var(--needless); stroke-dasharray: 3 3; }
.curve { fill: none; stroke: var(--avoided); stroke-width: 1.5; }
.under-curve { fill: var(--avoided); fill-opacity: 0.13; }
