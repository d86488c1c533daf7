.sidebar { display: flex; flex-direction: column; width: 232px; flex: none; overflow: auto; background: var(--card); border-right: 1px solid var(--border) }
.toolbox { display: grid; grid-template-columns: repeat(3, 1fr); gap: 4px; padding: 10px; border-bottom: 1px solid var(--border) }
.toolbox button { flex-direction: column; gap: 4px; height: auto; padding: 9px 0 7px; font-size: 12px }
.toolbox svg { width: 20px; height: 20px }
.toolbox [data-tool^=wet] svg { color: var(--water) }
.toolbox [aria-pressed=true] { background: var(--primary); color: var(--primary-foreground) }
.toolbox [aria-pressed=true] svg { color: inherit }
.cabinet-kinds { display: grid; grid-template-columns: repeat(auto-fill, minmax(98px, 1fr)); gap: 4px; padding: 10px; border-bottom: 1px solid var(--border) }
.cabinet-kinds [aria-pressed=true] { background: var(--primary); color: var(--primary-foreground) }

.inspector { display: grid; grid-template-columns: repeat(2, minmax(0, 1fr)); gap: 8px; padding: 8px 12px 12px; border-bottom: 1px solid var(--border); background: color-mix(in srgb, var(--primary) 5%, transparent) }
.inspector header { grid-column: 1 / -1; display: flex; align-items: center }
.inspector h2 { flex: 1; margin: 0; font-size: 15px; overflow-wrap: anywhere }
.inspector label { font-size: 12px; row-gap: 2px }
.inspector :is(input:not([type=checkbox]), select) { width: 100%; min-width: 0 }
.inspector select { padding-left: 8px; padding-right: 24px; text-overflow: ellipsis }
.full { grid-column: 1 / -1 }
.verdict { margin: 0; font-size: 12.5px; color: var(--muted-foreground) }
.chips { display: flex; flex-wrap: wrap; gap: 4px }
.chips button { min-height: 24px; height: auto; padding: 0 7px; font-size: 11.5px; font-weight: 450; white-space: normal }

.contents { padding: 12px 6px 0 }
.contents h2 { margin: 0 6px 4px; font-size: 11px; letter-spacing: 0.06em; text-transform: uppercase; color: var(--muted-foreground) }
.contents p { margin: 0 6px }
.contents button { display: flex; align-items: center; gap: 6px; width: 100%; padding: 4px 6px; border-radius: 6px; font-size: 13px; text-align: start }
.contents button:hover { background: var(--muted) }
.contents button[aria-pressed=true] { background: color-mix(in srgb, var(--primary) 14%, transparent) }
.contents .name { flex: 1; min-width: 0; overflow: hidden; text-overflow: ellipsis; white-space: nowrap }
.contents small { font-size: 11.5px; color: var(--muted-foreground); font-variant-numeric: tabular-nums; white-space: nowrap }

.legend { display: grid; grid-template-columns: repeat(auto-fill, minmax(100px, 1fr)); gap: 2px 4px; margin: auto 0 0; padding: 16px 8px 10px 12px; list-style: none; font-size: 11.5px; color: var(--muted-foreground) }
.legend li { display: flex; align-items: center; gap: 5px; margin: 0; white-space: nowrap }
.legend svg { width: 16px; height: 12px; flex: none }
