[data-trade=flooring] { --trade: var(--flooring) }
[data-trade=wallboard] { --trade: var(--wallboard) }
[data-trade=baseboard] { --trade: var(--baseboard) }
[data-trade=cabinets] { --trade: var(--cabinets) }
[data-trade=new_cabinets] { --trade: var(--new-cabinets) }
[data-trade=countertops] { --trade: var(--countertops) }
[data-trade$=paint] { --trade: var(--paint) }

.estimate { display: grid; grid-template-columns: minmax(0, 1fr); gap: 16px; font-variant-numeric: tabular-nums }

.totals { margin: 0; display: grid; grid-template-columns: repeat(3, 1fr); gap: 6px }
.totals > div { padding: 7px 10px; border-radius: 8px; background: color-mix(in srgb, var(--trade) 9%, transparent) }
.totals dt { font-size: 12px; color: var(--muted-foreground); white-space: nowrap }
.totals dd { margin: 0; font-size: 18px; font-weight: 650; color: var(--foreground); white-space: nowrap }
.totals small { font-size: 11px; font-weight: 500 }
.totals > .grand-total { background: var(--ink); print-color-adjust: exact }
.totals .grand-total > * { color: var(--paper) }
.totals [data-trade] dt::before, .room-sums > ::before, .work::before {
  content: ""; display: inline-block; width: 8px; height: 8px; margin-right: 6px;
  border-radius: 2px; background: var(--trade); print-color-adjust: exact;
}

.room-lines h3 { display: flex; justify-content: space-between; gap: 12px; margin: 0; padding: 0 6px; font-size: 15px; overflow-wrap: anywhere }
.room-lines .room-sums { display: flex; flex-wrap: wrap; gap: 0 12px; margin: 0; padding: 1px 6px 5px; font-size: 12px; color: var(--muted-foreground); border-bottom: 2px solid var(--ink) }
.room-sums small { font-size: inherit }
.room-lines .subtotal { white-space: nowrap }
.room-lines > div { border: 0; border-radius: 0 }
.room-lines thead { position: absolute; width: 1px; height: 1px; overflow: hidden; clip-path: inset(50%) }
.room-lines td { padding: 5px 6px; height: auto; vertical-align: top; font-size: 13px }
.room-lines td:first-child { width: 100%; min-width: 0 }
.room-lines td:last-child { min-width: 74px }
.room-lines .rate { display: block; font-size: 11px; line-height: 20px; color: var(--muted-foreground) }
.work { font-weight: 550 }

.sliver {
  display: block; width: 100%; margin: 0; padding: 4px 8px; border-radius: 4px; border-inline-start: 3px solid var(--warning);
  font-size: 12.5px; text-align: start; white-space: normal; overflow-wrap: anywhere; background: color-mix(in srgb, var(--warning) 16%, transparent);
}
button.sliver { margin: 3px 0 }
button.sliver:hover { text-decoration: underline }

.cause { display: flex; flex-wrap: wrap; gap: 0 10px; font-size: 11.5px; line-height: 20px }
.cause .link { font-size: inherit; color: var(--muted-foreground); text-decoration: none; white-space: normal; text-align: start; overflow-wrap: anywhere }
.cause .link:hover { color: var(--primary-text); text-decoration: underline }
.letter {
  display: inline-grid; place-items: center; min-width: 1.4em; height: 1.4em; border-radius: 1em; flex: none;
  font-size: 0.92em; line-height: 1; font-weight: 700; background: var(--water); color: var(--paper); print-color-adjust: exact;
}
@media screen { tr:has(.work.marked) { --row-background: color-mix(in srgb, var(--water) 12%, var(--card)) } }
