// What the drawings' colors mean. Each swatch has the drawings' own class.
import ../model/geometry { rect }
import ./shapes { ArrowSign, Box }

pub view Legend() {
  <ul class="legend" aria-label="Key to the drawings">
    <Key label="Water"><Box class="water-line" rx="3" area={rect(1, 1, 14, 10)}/></Key>
    <Key label="New flooring"><Box class="new-floor" area={rect(0, 0, 16, 12)}/></Key>
    <Key label="Wallboard cut"><Box class="cut-wall" area={rect(0, 4, 16, 4)}/></Key>
    <Key label="Baseboard"><Box class="new-baseboard" area={rect(0, 5, 16, 3)}/></Key>
    <Key label="Reset"><Box class="cabinet pulled" rx="1" area={rect(1, 1, 14, 10)}/></Key>
    <Key label="Replaced"><Box class="cabinet replaced" rx="1" area={rect(1, 1, 14, 10)}/></Key>
    <Key label="Countertop"><Box class="lifted-top" area={rect(0, 5, 16, 3)}/></Key>
    <Key label="Painted wall"><Box class="painted-wall" area={rect(0, 4, 16, 4)}/></Key>
    <Key label="Threshold"><Box class="threshold" rx="1" area={rect(1, 4, 14, 4)}/></Key>
    <Key label="Floor runs on">
      <g class="arrow" transform="translate(8 6) rotate(90)"><ArrowSign/></g>
    </Key>
  </ul>
}

view Key(label: Str, children: view()) {
  <li><svg viewBox="0 0 16 12" aria-hidden="true">children()</svg>{label}</li>
}
