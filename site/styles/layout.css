.app { height: 100dvh; display: flex; flex-direction: column }
.workspace { flex: 1; min-height: 0; display: flex }
.workspace-panes { flex: 1; min-width: 0 }
.side-panel { height: 100%; overflow: auto; background: var(--card) }

.top-bar { display: flex; align-items: center; gap: 4px; padding: 6px 12px; background: var(--card); border-bottom: 1px solid var(--border) }
.top-bar h1 { display: flex; align-items: center; gap: 7px; margin: 0; font-size: 16px; white-space: nowrap }
.top-bar h1 svg { width: 22px; height: 22px; color: var(--water); fill: color-mix(in srgb, var(--water) 30%, transparent) }
.claim-title { flex: 1; min-width: 0; margin: 0 10px; font-weight: 550; background: none; box-shadow: none; text-overflow: ellipsis }
.claim-title:not(:hover, :focus) { border-color: transparent }

.plan-view { position: relative; height: 100%; background: var(--paper); overflow: hidden }
.hint {
  position: absolute; top: 8px; left: 50%; translate: -50%; width: max-content; max-width: calc(100% - 16px);
  margin: 0; padding: 3px 12px; border-radius: 14px; font-size: 12.5px; text-align: center; pointer-events: none;
  background: var(--ink); color: var(--paper);
}
.hint.refused { background: var(--wallboard) }
