/* The plan and the walls. Lengths here are inches, unless a stroke says that it doesn't scale. */
.drawing { display: block; width: 100%; height: 100%; user-select: none; -webkit-user-select: none }
.drawing text { text-anchor: middle; fill: var(--ink); pointer-events: none }

.textures { position: absolute; width: 0; height: 0 }
.textures rect { fill: var(--base) }
.textures path { fill: none; stroke: var(--seam); stroke-width: 0.4 }
#grid { --seam: light-dark(#dfdbd0, #292d32) }
#hardwood { --base: light-dark(#f5ead7, #3b3228); --seam: light-dark(#e2cfb0, #574936) }
#laminate { --base: light-dark(#e5dcd2, #38332f); --seam: light-dark(#cfc2b4, #4b443e) }
#vinyl { --base: light-dark(#e2e5df, #2e3430); --seam: light-dark(#c8cec4, #404842) }
#carpet { --base: light-dark(#e6e2ea, #33303a); --seam: light-dark(#bfb7c9, #575163) }
#tile { --base: light-dark(#e9f0f1, #2a3437); --seam: light-dark(#b4c6ca, #4a5b60) }
#floor-hatch { --base: color-mix(in srgb, var(--flooring) 20%, transparent); --seam: color-mix(in srgb, var(--flooring) 75%, transparent) }
#wall-hatch { --base: color-mix(in srgb, var(--wallboard) 18%, transparent); --seam: var(--wallboard) }

.drawing .grid { fill: url(#grid) }
.floor[data-finish=hardwood] { fill: url(#hardwood) }
.floor[data-finish=laminate] { fill: url(#laminate) }
.floor[data-finish=vinyl] { fill: url(#vinyl) }
.floor[data-finish=carpet] { fill: url(#carpet) }
.floor[data-finish=tile] { fill: url(#tile) }
.walls { fill: var(--ink) }
.drawing .header { fill: none; stroke: var(--ink); stroke-width: 0.35; stroke-dasharray: 1.5 1.5; opacity: 0.6 }
.threshold { fill: light-dark(#c9a227, #d9b84a); stroke: var(--ink); stroke-width: 0.5 }

.cabinet { --face: light-dark(#fff, #2a2e34); fill: var(--face); stroke: var(--ink); stroke-width: 0.6 }
.cabinet[data-mount=appliance] { --face: light-dark(#eceff2, #373d45) }
.cabinet.pulled { fill: color-mix(in srgb, var(--cabinets) 30%, var(--face)); fill-opacity: 0.72; stroke: var(--cabinets); stroke-width: 1 }
.cabinet.replaced { fill: color-mix(in srgb, var(--new-cabinets) 50%, var(--face)); fill-opacity: 0.85; stroke: var(--new-cabinets); stroke-width: 1 }
rect.cabinet[data-mount=hung] { fill-opacity: 0.35; stroke-dasharray: 2 1.5; stroke-width: 0.5 }
.new-sign { font-size: 4.5px; font-weight: 750 }
.cabinet-name { font-size: 6px; font-weight: 550 }

.new-floor { fill: url(#floor-hatch) }
.new-baseboard { fill: var(--baseboard) }
.cut-wall { fill: var(--wallboard) }
.painted-wall { fill: var(--paint) }
.lifted-top { fill: var(--countertops) }
.arrow circle { fill: var(--flooring); stroke: var(--paper); stroke-width: 0.8 }
.arrow path { fill: none; stroke: var(--paper); stroke-width: 1.3; stroke-linecap: round; stroke-linejoin: round }

.water { fill: light-dark(#62bcff, #1f7fd6); fill-opacity: 0.78; stroke: var(--water); stroke-width: 1; filter: url(#ripple) }
.wet-wall { fill: var(--water) }
.letter-tag circle { fill: var(--water); stroke: var(--paper); stroke-width: 1.6 }
.drawing .letter-tag text { fill: var(--paper); font-size: 12px; font-weight: 700 }

.room-name text { font-size: 9px; font-weight: 650; paint-order: stroke; stroke: color-mix(in srgb, var(--paper) 70%, transparent); stroke-width: 2; stroke-linejoin: round }
.room-name .detail { font-size: 6.5px; font-weight: 450 }

.veil { fill: var(--paper); fill-opacity: 0.68; pointer-events: none }
.traced { fill: #ffd21f; fill-opacity: 0.18; pointer-events: none }

[data-cursor] { touch-action: none; outline-offset: -2px }
[data-cursor].scrolls { touch-action: manipulation }
[data-cursor]:focus:not(:focus-visible) { outline: none }
[data-cursor=draw] { cursor: crosshair }
[data-cursor=move] { cursor: move }
[data-cursor=across] { cursor: ew-resize }
[data-cursor=upright] { cursor: ns-resize }
[data-cursor=falling] { cursor: nwse-resize }
[data-cursor=rising] { cursor: nesw-resize }
.handles, .handle-rims { stroke-linecap: round; vector-effect: non-scaling-stroke }
.handle-rims { stroke: var(--primary); stroke-width: 11 }
.handles { stroke: #fff; stroke-width: 7 }
.drawing .outline { fill: none; stroke: var(--primary); stroke-width: 2; vector-effect: non-scaling-stroke }
.drawing .outline.refused { stroke: var(--wallboard); fill: var(--wallboard); fill-opacity: 0.25 }
.sight { stroke: var(--primary); stroke-width: 2; vector-effect: non-scaling-stroke }
#plan:not(:focus-visible) .sight { display: none }
.measure rect { fill: var(--primary) }
.drawing .measure text { fill: var(--primary-foreground); font-size: 10px; font-weight: 650 }

.board { fill: light-dark(#fffdf8, #24282d) }
.gap { fill: light-dark(#d9d5ca, #0f1012); stroke: var(--ink); stroke-width: 0.6 }
.wall-edge { fill: none; stroke: var(--ink); stroke-width: 1 }
.old-baseboard { fill: light-dark(#ddd8cc, #454b53) }
.painted-board { fill: var(--paint); fill-opacity: 0.28 }
.cut-board { fill: url(#wall-hatch) }
.door-panel { fill: none; stroke: var(--ink); stroke-width: 0.3; opacity: 0.35 }
.water-line { fill: light-dark(#62bcff, #1f7fd6); fill-opacity: 0.8 }
.water-edge { fill: none; stroke: var(--water); stroke-width: 0.7 }
.wall-scale path { stroke: var(--ink); stroke-width: 0.25; stroke-dasharray: 2 2; opacity: 0.6 }
.drawing .wall-scale text { font-size: 6.5px; fill: var(--muted-foreground) }
.drawing .wall-scale .height { text-anchor: end }

/* The plan shows which wall is in view while the pointer is over it. */
.faced-wall { fill: #ffd21f; opacity: 0; transition: opacity 0.15s }
.app:has(.wall-view:hover) .faced-wall { opacity: 0.65 }

/* A room's new floor fades in, so that the eye catches where a change has spread to. */
@media screen and (prefers-reduced-motion: no-preference) {
  #plan :is(.new-floor, .arrow) { animation: appear 0.45s ease-out }
  .veil, .traced { animation: appear 0.2s 0.15s backwards }
  #plan .cabinet { transition: fill 0.3s }
}

@keyframes appear { from { opacity: 0 } }
