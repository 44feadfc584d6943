.key { width: 12px; height: 12px; border: 1px solid var(--tint); border-radius: 2px; background: color-mix(in srgb, var(--tint) 20%, transparent); }
.key.reading { width: 16px; height: 1.5px; background: var(--foreground); }
.key.settled { width: 16px; height: 7px; background: color-mix(in srgb, var(--scanned) 30%, transparent); }
.legend .hint { margin-left: auto; }
@media (width < 640px) { .legend .hint { display: none; } }

/* The zoom buttons go in the header, where they cover none of the trace. */
.zoom > :global(*) { position: static; display: flex; flex-direction: row; }
