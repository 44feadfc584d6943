.opening { width: min(42rem, 100vw - 1.5rem); max-width: none; --code-min-height: 11rem; --code-max-height: 36vh; }
h2, p { margin: 0; overflow-wrap: anywhere; }

.format { display: grid; grid-template-columns: auto 1fr; gap: 0.2rem 1rem; margin: 0; font-size: 0.85rem; }
.format dt { margin: 0; font-family: ui-monospace, monospace; color: var(--scanned); }
.format dd { margin: 0; }
