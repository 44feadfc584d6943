svg { display: block; width: 100%; font-size: 12px; user-select: none; touch-action: pan-y; cursor: crosshair; }
