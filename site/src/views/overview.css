.headline { display: grid; gap: 0.15rem; }
.headline p:first-child { margin: 0; color: var(--muted-foreground); overflow-wrap: anywhere; }
.notice { margin: 0.35rem 0 0; }
h1 { font-size: clamp(1.25rem, 2vw, 1.7rem); line-height: 1.25; letter-spacing: -0.02em; }
h1 em { font-style: normal; color: var(--avoided); }

.strip { display: flex; overflow-x: auto; }
.hour { display: grid; grid-template-rows: 1fr auto; flex: 1 0 0; min-width: min-content; }
.hour > div { display: flex; border-bottom: 1px solid var(--border); }
.hour small { min-width: 2.6rem; padding: 0.15rem 0.25rem 0; border-left: 1px solid var(--border); font-size: 0.72rem; color: var(--muted-foreground); }

.shopper { flex: 1; min-width: 11px; display: flex; flex-direction: column; justify-content: end; padding-top: 4px; border-radius: 4px 4px 0 0; }
.shopper:hover { background: var(--muted); }
.shopper.current { background: color-mix(in srgb, var(--scanned) 16%, transparent); }
.marks { display: flex; flex-wrap: wrap-reverse; justify-content: center; }
.call { display: grid; place-content: center; width: 11px; height: 14px; min-width: 0; min-height: 0; padding: 0; }
.call:hover, .call.chosen { scale: 1.25; }
.call.chosen .mark { outline: 1.5px solid var(--foreground); outline-offset: 1px; }

.basket { display: flex; align-items: end; width: 100%; height: 34px; min-height: 0; padding: 4px 1.5px 0; border-radius: 0; }
.basket span { flex: 1; max-width: 2.5rem; margin-inline: auto; min-height: 2px; border-radius: 2px 2px 0 0; background: color-mix(in srgb, var(--muted-foreground) 32%, transparent); }
.current .basket span { background: var(--scanned); }
