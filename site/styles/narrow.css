/* Phones and tablets get one sheet that scrolls. */
.app:has(.one-sheet) { height: auto }
.one-sheet { background: var(--card) }
.one-sheet .toolbox { grid-template-columns: repeat(6, minmax(0, 1fr)); gap: 0; padding: 6px }
.one-sheet .plan-view { height: min(62dvh, 108vw); min-height: 260px }
.one-sheet > .legend { display: flex; flex-wrap: wrap; justify-content: center; gap: 2px 14px; padding: 8px; border-block: 1px solid var(--border) }
.one-sheet .inspector { grid-template-columns: repeat(auto-fill, minmax(150px, 1fr)) }
.one-sheet .wall-view { height: 260px; border-bottom: 1px solid var(--border) }
.one-sheet .side-panel { height: auto }
.one-sheet .side-panel > [role=tabpanel] { flex: none; overflow: visible }
.one-sheet .lists { display: grid; grid-template-columns: repeat(auto-fit, minmax(260px, 1fr)); padding: 0 8px 20px; border-top: 1px solid var(--border) }
.one-sheet .contents button { padding-block: 9px }

@media (max-width: 640px) {
  .top-bar { flex-wrap: wrap; gap: 0 2px; padding: 6px 8px 0 }
  .top-bar h1 { flex: 1 }
  .top-bar .label { position: absolute; width: 1px; height: 1px; overflow: hidden; clip-path: inset(50%) }
  .claim-title { order: 1; flex-basis: 100%; margin: 0 }
  .one-sheet .wall-view { flex-direction: column; height: auto }
  .one-sheet .wall-view > [role=tabpanel] { flex: none; height: 220px }
  .wall-chooser { width: auto }
  .wall-chooser [role=tablist] { flex: none; grid-template: 64px / repeat(4, minmax(0, 1fr)) }
  .totals dd { font-size: 16px }
}
