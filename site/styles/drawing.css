/* The floor plan. Red is kept for what needs attention, so no exit or use has it. */
:root {
  --paper: light-dark(#fcfbf7, #14181d);
  --ink: light-dark(#262c34, #cdd4dd);
  --door: light-dark(#ecd9ae, #7a6435);
  --attention: light-dark(#cf2424, #ff6b61);
}

.use-corridor { --hue: 90; --chroma: 0.004 }
.use-standing { --hue: 55 }
.use-seating { --hue: 240 }
.use-dining { --hue: 135 }
.use-stage { --hue: 315 }
.use-classroom { --hue: 100 }
.use-office { --hue: 190 }
.use-kitchen { --hue: 280 }
.use-storage { --hue: 70; --chroma: 0.014 }

.use {
  --tint: light-dark(oklch(94% var(--chroma, 0.036) var(--hue)), oklch(29% var(--chroma, 0.036) var(--hue)));
  fill: var(--tint);
}

.exit-color-0 { --exit: light-dark(#1668c7, #6db1ff) }
.exit-color-1 { --exit: light-dark(#0c8050, #4cd397) }
.exit-color-2 { --exit: light-dark(#7c3fc9, #c29bff) }
.exit-color-3 { --exit: light-dark(#a06400, #f0b44c) }
.exit-color-4 { --exit: light-dark(#087f91, #4fd2e3) }
.exit-color-5 { --exit: light-dark(#b02f8a, #f58fd6) }

.drawing {
  display: block;
  width: 100%;
  user-select: none;
  print-color-adjust: exact;
}

.drawing text { font-size: 8.5px; text-anchor: middle; dominant-baseline: central; fill: var(--ink) }
.paper { fill: var(--paper) }
.grid-lines { stroke: var(--ink); stroke-width: 0.5; opacity: 0.1 }
.walls { fill: var(--ink) }
.doors { fill: var(--door) }

.stream { fill: none; stroke: var(--exit); stroke-linecap: round; opacity: 0.45 }
.people { stroke: var(--exit); stroke-width: 3.8; stroke-linecap: round }
.people.trapped { stroke: var(--attention); stroke-width: 4.4 }

.exit { fill: var(--exit) }
.exit.blocked { fill: #868d96 }
.exit .strike { stroke: var(--attention); stroke-width: 2.5; stroke-linecap: round }
.drawing .exit text { fill: var(--paper); font-size: 11px; font-weight: 700 }

.room-label text, .door-tag { paint-order: stroke; stroke-linejoin: round; stroke-width: 3px }
.room-label text { stroke: var(--paper) }
.drawing .room-name { font-size: 10px; font-weight: 650 }
.drawing .door-tag { fill: var(--paper); stroke: var(--ink); font-size: 7px; font-weight: 600 }
.scale-bar path { fill: none; stroke: var(--ink) }

.too-far { stroke: var(--attention); stroke-width: 1.2; opacity: 0.55 }
.sealed { fill: var(--attention); opacity: 0.15 }
.dependent { fill: var(--attention); opacity: 0.16 }
.spotlight { stroke: var(--attention); stroke-width: 4; stroke-linecap: round; opacity: 0.6 }
.ring, .long-walk { fill: none; stroke: var(--attention); stroke-width: 2; stroke-linecap: round }
.long-walk { stroke-dasharray: 5 4; stroke-width: 1.6 }
.pin circle { fill: var(--attention); stroke: var(--paper); stroke-width: 1.5 }
.drawing .pin text { fill: var(--paper); font-size: 10px; font-weight: 700 }
.mark.faint .ring { display: none }
.mark.faint circle { fill: var(--paper); stroke: var(--attention); stroke-width: 1 }
.drawing .mark.faint text { fill: var(--attention) }

.cursor, .trail { fill: none; stroke: var(--ink); stroke-width: 1.2; stroke-linecap: round }
.trail { stroke-width: 2.4; stroke-linejoin: round }
.preview { opacity: 0.85 }
.preview-door { fill: var(--door) }
.preview-exit { fill: #0c8050 }
.preview-erase { fill: var(--paper) }
