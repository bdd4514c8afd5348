/* The findings, tables and forms, which the side panel and the printed sheet share. */
.verdict {
  --tone: var(--attention);
  display: flex;
  gap: 12px;
  padding: 12px 14px;
  border-radius: var(--radius);
  background: color-mix(in srgb, var(--tone) 9%, transparent);
}

.verdict.clear { --tone: var(--primary-text) }
.verdict.idle { --tone: var(--foreground) }
.verdict svg { flex: none; width: 22px; height: 22px; margin-top: 2px; color: var(--tone) }
.verdict h2 { margin: 0; color: var(--tone); font-size: 1.1rem }
.verdict p { margin: 2px 0 0; font-size: 0.92em }

.findings { display: grid; gap: 10px; margin: 0; padding: 0; list-style: none }
.findings > li { margin: 0; padding: 10px 6px 6px; border: 1px solid var(--border); border-radius: var(--radius); break-inside: avoid }
.findings > li.picked { border-color: var(--attention); box-shadow: 0 0 0 1px var(--attention) }
.findings h3 { margin: 0 6px 2px; font-size: 1em }
.findings h3 small { margin-left: 4px; color: var(--muted-foreground); font-weight: 400 }

.finding-number {
  display: inline-grid;
  place-items: center;
  min-width: 22px;
  height: 22px;
  margin-right: 4px;
  border-radius: 11px;
  background: var(--attention);
  color: var(--paper);
  font-size: 12px;
  print-color-adjust: exact;
}

.warning-line { display: grid; justify-content: start; gap: 1px; width: 100%; padding: 5px 4px 5px 36px; border-radius: 6px; font-size: 0.94em; text-align: start }
button.warning-line:hover { background: var(--muted) }
.warning-line strong { color: var(--attention); font-weight: 600 }
.warning-line small { color: var(--muted-foreground) }

.trapped-list { padding: 10px 14px; border: 1px dashed var(--attention); border-radius: var(--radius); break-inside: avoid }
.trapped-list h3 { margin: 0 0 4px; color: var(--attention); font-size: 1em }
.trapped-list ul { margin: 0; padding-left: 18px }

.capacity { padding: 12px 14px; border-radius: var(--radius); background: var(--muted); overflow-wrap: anywhere; break-inside: avoid }
.capacity h2 { margin: 0; font-size: 1.1rem }
.capacity p { margin: 2px 0 0; font-size: 0.92em }
.use-figures { display: flex; align-items: center; gap: 12px }
.use-figures button { flex: none }

.cut-room { position: static; display: block; width: 100%; text-align: start; white-space: normal }
.cut-room > * { position: relative; z-index: 1 }

.settings { display: grid; gap: 6px; min-width: 0; margin: 0; padding: 0; border: none }
.settings legend { margin-bottom: 6px; padding: 0; font-size: 1.05em; font-weight: 650 }
.setting { grid-template-columns: minmax(0, 1fr) 8.2rem; align-items: center; gap: 12px; font-weight: 400 }
.setting > :is(.input, select) { grid-column: 2 }
.setting small { display: block; color: var(--muted-foreground) }
.setting .swatch { margin-right: 8px; vertical-align: -2px }
.setting input { width: 100%; min-width: 0; text-align: end }
.setting .input > span { flex: none; width: 3.2em; color: var(--muted-foreground); white-space: nowrap }
input:invalid { color: var(--attention) }

.schedule { margin-inline: 0; font-size: 0.94em }
.schedule :is(th, td) { padding-inline: 6px; vertical-align: middle }
.schedule small { display: block; color: var(--muted-foreground) }
.schedule input { min-height: 0; height: 28px; padding: 2px 6px }

/* In the side panel the first column takes what the figures leave, and wraps its text. */
.side-panel .schedule :is(th, td) { min-width: 0; padding-inline: 4px }
.side-panel .schedule :is(th, td):first-child { width: 100%; overflow-wrap: anywhere }
.side-panel .schedule td { white-space: normal }

.over { color: var(--attention); font-weight: 700 }
.room-name-field { display: flex; align-items: center; gap: 4px }
.room-name-field input { width: 100%; min-width: 0; text-overflow: ellipsis }
.room-name-field input:not(:hover, :focus) { border-color: transparent; background: none; box-shadow: none }
.width-field, .count-field { width: 4.6rem; font-weight: 650; text-align: end }
:is(.width-field, .count-field)::placeholder { font-weight: 400 }

.help { width: min(36rem, 100% - 32px) }
.help h2 { outline: none }
.help ol { padding-left: 20px }
.help .shortcuts { display: grid; grid-template-columns: repeat(auto-fill, minmax(13rem, 1fr)); gap: 0 28px }
