.explanation { display: grid; gap: 0.5rem 2rem; min-height: 6.75rem; padding: 0.65rem 1rem; border-radius: 8px; }
h3, p { margin: 0; overflow-wrap: anywhere; }
h3 { font-size: 1.1rem; color: var(--tint); }
small { color: var(--muted-foreground); }

.verdict { grid-template-columns: 3fr 2fr; background: color-mix(in srgb, var(--tint) 8%, transparent); }

.choices { align-content: center; background: color-mix(in srgb, var(--scanned) 7%, transparent); }
.choices .row { max-height: 5.5rem; padding: 3px; overflow-y: auto; }
.choices button { background: var(--card); border: 1px solid var(--border); }
.choices button:hover { border-color: var(--scanned); }

@media (width < 640px) {
  .verdict { grid-template-columns: 1fr; }
  .choices .row { max-height: 11rem; }
}
