.app { height: 100dvh; display: flex; flex-direction: column }
.workspace { flex: 1; min-height: 0; display: flex }
.workspace-panes { flex: 1; min-width: 0 }
.side-panel { height: 100%; overflow: auto; background: var(--card) }
