.slider { display: grid; grid-template-columns: 5.75rem minmax(0, 1fr) 2.6rem; align-items: center; gap: 0.35rem; font-size: 0.85rem; font-weight: 400; }
.slider > * { grid-column: auto; }
.slider input { width: 100%; margin: 0; }
.slider b { text-align: right; white-space: nowrap; font-variant-numeric: tabular-nums; }
