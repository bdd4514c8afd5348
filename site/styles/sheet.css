/* The printed sheet, on paper and in its preview. */
@page { margin: 12mm }

.report { display: flow-root; background: white; color: #1b1f24; font-size: 12.5px }
.report > * + * { margin-top: 12px }
.report > header { display: flex; flex-wrap: wrap; align-items: end; justify-content: space-between; gap: 8px 24px }
.report hgroup p { margin: 0; color: #0b6e4f; font-size: 1em; font-weight: 700; letter-spacing: 0.06em; text-transform: uppercase }
.report hgroup h2 { margin: 0; font-size: 1.7em; overflow-wrap: anywhere }
.report .blanks { display: flex; gap: 14px }
.report .blanks span { width: 9.5em; margin-top: 22px; border-top: 1px solid; color: var(--muted-foreground) }
.report .verdict { padding: 8px 12px; print-color-adjust: exact }
.report .capacity { padding: 8px 12px; break-after: avoid; print-color-adjust: exact }
.report .shares :is(th, td):not(:first-child) { white-space: nowrap }
.report figure { margin-inline: 0; break-inside: avoid }
.report figcaption { display: grid; gap: 4px; margin: 6px 0; color: inherit; font-size: 1em }
.report .drawing { border: 1px solid var(--border) }
.report .paper { fill: white }
.report .findings, .report .pairs { display: grid; grid-template-columns: repeat(auto-fill, minmax(min(300px, 100%), 1fr)); gap: 10px 16px }
.report small, .report .method { font-size: 0.94em }
.report .pairs figure { margin: 0 }
.report .pairs :is(.grid-lines, .mark.faint) { display: none }
.report .pairs :is(.pin, .exit g) > * { scale: 1.7 }
.report .warning-line { margin: 0 }
.report section h3 { margin: 0 0 6px; font-size: 1.15em; break-after: avoid }
.report .schedule :is(th, td) { height: auto; padding-block: 3px; font-size: 12px; white-space: normal }
.report .schedule small { display: inline; margin-left: 6px }
.report .limits-and-areas { break-inside: avoid }
.report dl { display: block; margin: 0 }
.report dl div { display: flex; justify-content: space-between; gap: 12px; padding: 2px 0; border-bottom: 1px solid var(--border) }
.report :is(dt, dd) { margin: 0; color: inherit; font-size: 1em; font-weight: 400 }
.report .method { color: var(--muted-foreground) }

.legend { display: flex; flex-wrap: wrap; gap: 2px 14px; margin: 0; padding: 0; color: var(--muted-foreground); font-size: 0.9em; list-style: none }
.legend li { display: flex; align-items: center; gap: 6px; margin: 0 }
.legend svg { flex: none; width: 24px; height: 14px }

@media screen {
  .app:not(.previewing) .desk, .app.previewing .workbench { display: none }
  .desk { flex: 1; padding: clamp(0px, 3vw, 28px); overflow-y: auto; background: var(--muted) }
  .report { max-width: 210mm; margin: auto; padding: min(12mm, 4vw); box-shadow: 0 2px 16px rgb(0 0 0 / 0.14) }
}

@media print {
  .app { display: block; min-height: 0 }
  .app > :not(.desk) { display: none }
}
