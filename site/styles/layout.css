.app { height: 100dvh; display: flex; flex-direction: column }
.workspace { flex: 1; min-height: 0; display: flex }
.workspace-panes { flex: 1; min-width: 0 }
.side-panel { height: 100%; display: flex; flex-direction: column; background: var(--card) }
.side-panel > .totals { padding: 12px 14px 4px }
.side-panel > [role=tablist] { flex: none; padding: 0 14px }
.side-panel > [role=tabpanel] { position: relative; flex: 1; min-height: 0; margin: 0; padding: 12px 14px; overflow: auto }

.top-bar { display: flex; align-items: center; gap: 4px; padding: 6px 12px; background: var(--card); border-bottom: 1px solid var(--border) }
.top-bar h1 { display: flex; align-items: center; gap: 7px; margin: 0; font-size: 16px; white-space: nowrap }
.top-bar h1 svg { width: 22px; height: 22px; color: var(--water); fill: color-mix(in srgb, var(--water) 30%, transparent) }
.claim-title { flex: 1; min-width: 0; margin: 0 10px; font-weight: 550; background: none; box-shadow: none; text-overflow: ellipsis }
.claim-title:not(:hover, :focus) { border-color: transparent }

.plan-view { position: relative; display: flex; flex-direction: column; height: 100%; background: var(--paper); overflow: hidden }
.plan-view > .drawing { flex: 1; min-height: 0 }

/* Its height is fixed, or the plan would jump under the pointer when its words changed. */
.hint { order: -1; flex: none; display: grid; align-items: safe center; height: 40px; overflow: hidden; margin: 0; padding: 0 124px 0 12px; font-size: 12.5px; line-height: 1.15; color: var(--primary-text); background: color-mix(in srgb, var(--primary) 9%, var(--card)); border-bottom: 1px solid var(--border) }
.zoom { position: absolute; top: 0; right: 0; width: 130px; height: 44px }
.hint.refused { color: var(--paper); background: var(--wallboard); font-weight: 600 }

.wall-view { display: flex; gap: 8px; height: 100%; padding: 10px; background: var(--card) }
.wall-view > p { margin: auto }
.wall-view > [role=tabpanel] { flex: 1; min-width: 0; margin: 0; padding: 0; border-radius: 8px; overflow: hidden; background: var(--paper) }
.wall-chooser { display: flex; flex-direction: column; gap: 6px; width: 168px; flex: none }
.wall-chooser > small { font-size: 12px; color: var(--muted-foreground) }
.wall-chooser [role=tablist] { flex: 1; min-height: 0; max-height: 170px; display: grid; grid-template: repeat(2, minmax(0, 1fr)) / repeat(2, minmax(0, 1fr)); gap: 4px; border: 0; box-shadow: none; overflow: visible }
.wall-chooser [role=tab] { display: flex; flex-direction: column; gap: 1px; height: auto; min-height: 0; margin: 0; padding: 4px 5px 1px; border: 1px solid var(--border); border-radius: 7px; box-shadow: none; font-size: 11.5px }
.wall-chooser [role=tab][aria-selected=true] { border-color: var(--primary); background: color-mix(in srgb, var(--primary) 10%, transparent) }
.wall-chooser [role=tab] svg { flex: 1; min-height: 0; width: 100% }
.wall-chooser :is(text, .letter-tag) { display: none }

dialog.help { width: min(600px, calc(100vw - 24px)); max-width: none }
.help ol { display: grid; gap: 6px; margin: 0 0 12px; padding-left: 20px }
.help dl.shortcuts { font-size: 13px }
