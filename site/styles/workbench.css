/* The frame of the page: the top bar, the stage with the drawing, and the side panel. */
.app { display: flex; flex-direction: column; min-height: 100dvh }

.top-bar {
  display: flex;
  flex-wrap: wrap;
  align-items: center;
  gap: 6px;
  padding: 8px 16px;
  border-bottom: 1px solid var(--border);
}

.top-bar h1 { display: flex; align-items: center; gap: 10px; margin: 0; font-size: 1.1rem; white-space: nowrap }
.top-bar h1 svg { box-sizing: content-box; padding: 6px; border-radius: 7px; background: #0b6e4f; color: white }

.workbench { display: grid; flex: 1; grid-template-columns: minmax(0, 1fr); min-height: 0 }
.stage { display: flex; flex-direction: column; min-width: 0; min-height: 0 }
.stage > footer { display: flex; flex-wrap: wrap; align-items: center; gap: 4px 16px; padding: 8px 16px; border-top: 1px solid var(--border) }
.runs { display: flex; align-items: center; gap: 8px; padding: 0 16px }
.runs [role="tablist"] { position: relative; flex: 1; min-width: 0; overflow-x: auto }
.easel { container-type: size; height: calc(66.7vw + 48px); max-height: 80vh; margin: 0; padding: 0; background: var(--muted) }
.plan-name { flex: 1 1 10rem; width: auto; min-width: 0; max-width: 24rem; margin-left: 12px }
.plan-name:not(:hover, :focus) { border-color: transparent; background: var(--muted); box-shadow: none }
.top-bar .end { margin-left: auto }
[role="menuitem"].previous-floor { height: auto; max-width: 22rem; white-space: normal; overflow-wrap: anywhere }
.readout { flex: 1 1 16rem; margin: 0; overflow: hidden; color: var(--muted-foreground); text-overflow: ellipsis; white-space: nowrap }
.canvas { position: relative; overflow: clip; width: min(100cqw, 150cqh); aspect-ratio: 3 / 2; touch-action: none; box-shadow: 0 0 0 1px var(--border) }
.canvas .tracing { position: absolute; top: 0; left: 0; max-width: none; max-height: none; opacity: 0.35; pointer-events: none }
.tracing-controls { width: 19rem }
.tracing-controls > * + * { margin-top: 10px }
.canvas.painting { cursor: crosshair }

.palette-bar { display: grid; grid-template-columns: minmax(0, 1fr) auto; align-items: start; gap: 6px; padding: 8px 16px; border-bottom: 1px solid var(--border) }
.tools, .uses { display: flex; flex-wrap: wrap; gap: 2px }
.tools [aria-pressed="true"] { background: var(--primary); color: var(--primary-foreground) }
.uses { grid-column: 1 / -1 }
.uses button { display: flex; align-items: center; gap: 6px; width: auto; padding: 3px 8px; border-radius: 6px; font-size: 0.9em }
.uses button:hover { background: var(--muted) }
.uses [aria-pressed="true"] { box-shadow: 0 0 0 2px var(--primary) }

.swatch {
  display: inline-block;
  flex: none;
  width: 14px;
  height: 14px;
  border: 1px solid color-mix(in srgb, var(--ink) 35%, var(--tint));
  border-radius: 4px;
  background: var(--tint);
  print-color-adjust: exact;
}

.tally { display: flex; flex-wrap: wrap; gap: 2px 16px; margin: 0; padding: 0; list-style: none }
.tally li { margin: 0; white-space: nowrap; font-variant-numeric: tabular-nums }
.tally .trapped { --exit: var(--attention) }
.tally li:not(.total)::before {
  content: "";
  display: inline-block;
  width: 9px;
  height: 9px;
  margin-right: 6px;
  border-radius: 50%;
  background: var(--exit);
  print-color-adjust: exact;
}

.side-panel { display: flex; flex-direction: column; min-width: 0; min-height: 0; border-top: 1px solid var(--border) }
.side-panel > [role="tablist"] { flex: none; padding: 0 16px }
.side-body { display: grid; grid-template-columns: minmax(0, 1fr); align-content: start; gap: 14px; margin: 0; padding: 16px; overflow-y: auto }
.side-body > p { margin: 0 }

@media screen and (min-width: 960px) {
  .app { height: 100dvh }
  .easel { flex: 1; height: auto; max-height: none }
  .workbench { grid-template-columns: minmax(0, 1fr) clamp(380px, 29vw, 480px); grid-template-rows: minmax(0, 1fr) }
  .side-panel { border-top: none; border-left: 1px solid var(--border) }
}

/* On a phone, buttons lose their words or stack them, and the uses scroll sideways. */
@media screen and (max-width: 700px) {
  .top-bar, .palette-bar, .runs, .stage > footer { padding-inline: 10px }
  .top-bar { gap: 6px 2px }
  .plan-name { flex-basis: calc(100% - 12.5rem) }
  .top-bar .end { margin-left: 0 }
  .top-bar .primary { margin-left: auto }
  .top-bar .ghost { padding-inline: 8px }
  .runs [role="tablist"] { gap: 14px }
  .action-name { position: absolute; width: 1px; height: 1px; overflow: hidden; clip-path: inset(50%) }
  .palette-bar { grid-template-columns: minmax(0, 8fr) minmax(0, 1fr); column-gap: 0 }
  .tools { flex-wrap: nowrap; gap: 0 }
  .tools button, .palette-bar > button { flex: 1; flex-direction: column; gap: 2px; min-width: 0; height: auto; padding: 6px 0; font-size: 11px }
  .uses { flex-wrap: nowrap; padding: 2px; overflow-x: auto }
  .uses button { flex: none; padding-block: 7px }
  .readout { min-height: 3em; white-space: normal }
}
