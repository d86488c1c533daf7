.rules { display: grid; grid-template-columns: minmax(0, 1fr); gap: 8px }
.rules > p { margin: 0; font-size: 12.5px }
.rule { display: grid; gap: 5px; padding: 9px 12px 11px; border: 1px solid var(--border); border-radius: 8px; scroll-margin: 12px }
.rule:focus { outline: 2px solid var(--primary); outline-offset: -1px }
.rule h3 { display: flex; gap: 7px; margin: 0; font-size: 14px }
.rule h3 b { color: var(--primary-text) }
.rule .subtotal { margin-left: auto; font-weight: 500; font-variant-numeric: tabular-nums }
.rule p { margin: 0; font-size: 12.5px; color: var(--muted-foreground) }
.rule label { font-size: 13px; font-weight: 450 }
.setting { display: flex; flex-direction: row; align-items: center; justify-content: space-between; gap: 8px }
.setting > :last-child { width: 170px; flex: none; margin: 0 }
.setting .input input { min-width: 0; width: 100% }
.choices { display: flex; flex-wrap: wrap; gap: 4px 14px }
