// The company's rules, in the order in which they're applied. Direct damage comes first, so that
// material is charged to the patch that wet it before any patch whose repair only spreads to it.
pub table Rule    | code: Str | title: Str {
  wet_floor       | "F1"      | "Wet flooring"
  rest_of_room    | "F2"      | "Finish the room"
  continuous      | "F3"      | "Continuous floor"
  closets         | "F4"      | "Closets"
  flood_cut       | "W1"      | "Flood cut"
  wicking         | "W2"      | "Wicking"
  far_side        | "W3"      | "Far side of the wall"
  wet_baseboard   | "B1"      | "Wet baseboard"
  under_cut       | "B2"      | "Below a cut"
  along_new_floor | "B3"      | "Along new flooring"
  ruined          | "R1"      | "Ruined cabinet"
  matching        | "R2"      | "Match the cabinets"
  wet_beneath     | "C1"      | "Wet underneath"
  on_new_floor    | "C2"      | "On new flooring"
  blocks_wall     | "C3"      | "Blocks the wall"
  countertop      | "C4"      | "One-piece top"
  blocks_cabinet  | "C5"      | "Blocks a cabinet"
  new_paint       | "P1"      | "Paint new work"
  blending        | "P2"      | "Blend the paint"
}

// Whether a cabinet that's charged to this rule is replaced. Under any other, it's reset.
pub fn Rule.replaces_cabinets(self) -> Bool { self is :ruined | :matching }
