// The SVG pieces that the plan and the walls are both drawn with. Their units are inches.
import ../model/faults { site }
import ../model/geometry { Rect }
import ../model/ledger { Ledger }
import ../model/plan { Cabinet }

pub view Box(area: Rect, ...rect) {
  <rect x={area.x.from} y={area.y.from} width={area.x.length()} height={area.y.length()} .../>
}

// Several areas as one shape, so that no seam shows where they meet.
pub view Areas(areas: [Rect], ...path) {
  <path
    d={areas.map(it => "M{it.x.from} {it.y.from}H{it.x.to}V{it.y.to}H{it.x.from}Z").join("")}
    ...
  />
}

// Fades the rest of a drawing, so that these areas stand out.
pub view Spotlight(areas: [Rect]) {
  if areas.is_empty() { return }
  <Areas class="veil" areas={site.without(areas.map(it => it.grown(1)))}/>
  <Areas class="traced" areas={areas}/>
}

// A cabinet from above or from the front, colored by whether it stays, is reset or is replaced.
pub view CabinetBox(cabinet: Cabinet, ledger: Ledger, area: Rect) {
  <Box
    class="cabinet"
    class.pulled={ledger.cause_for(cabinet.id) is not none}
    class.replaced={ledger.replaces(cabinet.id)}
    data-kind={cabinet.kind}
    data-mount={cabinet.kind.mount}
    rx="1"
    area={area}
  />
}

// A cabinet's name, about its middle. One that's replaced says so, for a report in black and white.
pub view CabinetLabel(cabinet: Cabinet, ledger: Ledger, ...g) {
  <g ...>
    if ledger.replaces(cabinet.id) {
      <text class="new-sign" y="-1.5">"NEW"</text>
      <text class="cabinet-name" y="4.5">{cabinet.kind.short}</text>
    } else {
      <text class="cabinet-name" y="2">{cabinet.kind.short}</text>
    }
  </g>
}

// It points north.
pub view ArrowSign() {
  <circle r="6"/>
  <path d="M0 3.2V-3M-2.8 -0.4L0 -3.2L2.8 -0.4"/>
}

// The round tag that a patch has wherever it's drawn.
pub view LetterTag(letter: Str, x: Int, y: Int, radius: F64 = 6.5) {
  <g class="letter-tag" transform="translate({x} {y}) scale({radius / 10.0})">
    <circle r="10"/>
    <text y="4.3">{letter}</text>
  </g>
}

// Every drawing's fills are defined once for the page, and drawing.css names them.
pub view Textures() {
  <svg class="textures" aria-hidden="true">
    <pattern id="grid" width="12" height="12" patternUnits="userSpaceOnUse">
      <path class="grid-line" d="M0 0H12M0 0V12"/>
    </pattern>
    <pattern id="hardwood" width="72" height="12" patternUnits="userSpaceOnUse">
      <rect width="72" height="12"/>
      <path d="M0 2H72M0 6H72M0 10H72M10 2v4M46 6v4M28 10v2M28 0v2"/>
    </pattern>
    <pattern id="laminate" width="16" height="48" patternUnits="userSpaceOnUse">
      <rect width="16" height="48"/>
      <path d="M4 0V48M12 0V48M4 12h8M12 36h4M0 36h4"/>
    </pattern>
    <pattern id="vinyl" width="36" height="12" patternUnits="userSpaceOnUse">
      <rect width="36" height="12"/>
      <path d="M0 3H36M0 9H36M9 3v6M27 9v3M27 0v3"/>
    </pattern>
    <pattern id="carpet" width="4" height="4" patternUnits="userSpaceOnUse">
      <rect width="4" height="4"/>
      <path d="M0.6 1h0.8M2.6 3h0.8"/>
    </pattern>
    <pattern id="tile" width="12" height="12" patternUnits="userSpaceOnUse">
      <rect width="12" height="12"/>
      <path d="M0 0H12V12H0Z"/>
    </pattern>
    <pattern
      id="floor-hatch"
      width="6"
      height="6"
      patternUnits="userSpaceOnUse"
      patternTransform="rotate(45)"
    >
      <rect width="6" height="6"/>
      <path d="M3 0V6"/>
    </pattern>
    <pattern
      id="wall-hatch"
      width="4"
      height="4"
      patternUnits="userSpaceOnUse"
      patternTransform="rotate(45)"
    >
      <rect width="4" height="4"/>
      <path d="M2 0V4"/>
    </pattern>
    // This ruffles a patch's edge by an inch or so, so that it looks like water.
    <filter id="ripple" x="-50%" y="-50%" width="200%" height="200%">
      <feTurbulence type="fractalNoise" baseFrequency="0.05" numOctaves="1" seed="7"/>
      <feDisplacementMap in="SourceGraphic" scale="6" xChannelSelector="R" yChannelSelector="G"/>
    </filter>
  </svg>
}
