.parts { display: flex; flex-wrap: wrap; gap: 0.2rem; margin: 0.25rem 0; padding: 0; list-style: none; font-size: 0.85rem; }
li { margin: 0; padding: 0 0.4rem; border: 1px solid var(--border); border-radius: 5px; background: var(--card); white-space: normal; overflow-wrap: anywhere; }
