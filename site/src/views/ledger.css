p { margin: 0; }
.balance { display: flex; align-items: end; gap: clamp(0.5rem, 2vw, 1.5rem); font-size: 1.2rem; color: var(--muted-foreground); }
.balance span { display: grid; }
.balance small { font-size: 0.78rem; }
.balance b { color: var(--foreground); white-space: nowrap; }
.unexplained { color: var(--unexplained); font-weight: 650; }
.spare { font-size: 0.85rem; overflow-wrap: anywhere; }
