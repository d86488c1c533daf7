.report-desk { color: var(--foreground) }
.report-desk > nav { display: flex; justify-content: space-between; gap: 8px; max-width: 820px; margin: 0 auto 14px }
.report { display: grid; grid-template-columns: minmax(0, 1fr); gap: 20px; max-width: 820px; margin: auto; background: #fff; --paper: #fff; --background: #fff }
.report h1 { margin: 0; font-size: 26px; overflow-wrap: anywhere }
.report :is(p, figure) { margin: 0 }
.report .totals { grid-template-columns: repeat(auto-fit, minmax(124px, 1fr)) }
.report .report-plan { height: auto; max-height: 520px }
.report .legend { display: flex; flex-wrap: wrap; justify-content: center; gap: 2px 14px; padding: 0 }
.report-walls { display: flex; flex-wrap: wrap; justify-content: center; gap: 10px }
.report-walls:empty { display: none }
.report-walls .drawing { width: auto; max-width: 100%; height: 190px }
.rules-applied { display: grid; gap: 5px; font-size: 12.5px }
.rules-applied h2 { margin: 0; font-size: 15px }

@media screen {
  .report-desk { flex: 1; min-height: 0; overflow: auto; position: relative; padding: clamp(10px, 2vw, 20px); background: #e9e6df }
  .report { padding: clamp(14px, 4vw, 44px); border-radius: 4px; box-shadow: 0 2px 14px #0002 }
}

@media print {
  .app { display: block; height: auto }
  .report-desk > nav { display: none }
  .report, .report .estimate { display: block }
  .report > *, .report .room-lines { margin-bottom: 18px }
  .report :is(figure, tr, .report-walls svg, .rules-applied) { break-inside: avoid }
  .report h3 { break-after: avoid }
}
