// The settings of the company's rules, and its prices.
import json { Json }
import ./plan { Finish }

pub type Usd = Decimal(2)
pub type Price = Usd where 0 <= it <= 100_000, "Enter a price from 0 to 100,000."
pub type Inches = Int where 0 <= it <= 360, "Enter whole inches, from 0 to 360."

// How far new flooring goes from the water.
pub table Reach | label: Str {
  wet_area      | "Wet area only"
  whole_room    | "Whole room"
  to_threshold  | "To next threshold"
}

// Which cabinets have to match one that's ruined.
pub table Matching | label: Str {
  off              | "Off"
  same_run         | "Same run"
  whole_room       | "Whole room"
}

// How far paint goes from the new work.
pub table Painting | label: Str {
  off              | "Off"
  new_work         | "New work only"
  same_wall        | "Same wall"
  whole_room       | "Whole room"
}

pub data FloorTerms { reach: Reach, takes_baseboard: Bool, price: Price }

// A default is what saved rules get for a setting that they don't have, so changing one reprices
// old claims. In code and tests, start from `example_rules` or `old_claim_rules`, and never from a
// bare Policy.
pub data Policy {
  hardwood: FloorTerms = FloorTerms { reach: :to_threshold, takes_baseboard: true, price: 12.50 },
  laminate: FloorTerms = FloorTerms { reach: :to_threshold, takes_baseboard: true, price: 6.00 },
  vinyl: FloorTerms = FloorTerms { reach: :whole_room, takes_baseboard: false, price: 5.50 },
  carpet: FloorTerms = FloorTerms { reach: :whole_room, takes_baseboard: false, price: 4.50 },
  tile: FloorTerms = FloorTerms { reach: :wet_area, takes_baseboard: false, price: 14.00 },
  floor_margin: Inches = 12,
  floors_under_built_ins: Bool = false,
  cut_heights: List<Inches> = [24, 48],
  cut_clearance: Inches = 12,
  wall_margin: Inches = 12,
  wick_height: Inches = 0,
  opens_far_side: Bool = false,
  replaces_whole_baseboard: Bool = false,
  working_room: Inches = 6,
  lifts_whole_countertop: Bool = true,
  replaces_wet_cabinets: Bool = false,
  matching: Matching = :off,
  painting: Painting = :off,
  wallboard_price: Price = 4.00,
  baseboard_price: Price = 5.00,
  cabinet_price: Price = 160.00,
  appliance_price: Price = 85.00,
  countertop_price: Price = 30.00,
  new_base_price: Price = 260.00,
  new_pantry_price: Price = 420.00,
  new_upper_price: Price = 190.00,
  wall_paint_price: Price = 1.10,
  baseboard_paint_price: Price = 1.50,
}

pub Policy is Json

// A claim that was saved before R1, R2 and paint opens with them off, and so keeps its total.
pub const old_claim_rules = Policy {}

// What a new page starts with.
pub const example_rules = Policy {
  ..old_claim_rules,
  replaces_wet_cabinets: true,
  matching: :same_run,
  painting: :same_wall,
}

pub fn Policy.terms(self, finish: Finish) -> edit FloorTerms {
  match finish {
    :hardwood => @hardwood
    :laminate => @laminate
    :vinyl => @vinyl
    :carpet => @carpet
    :tile => @tile
  }
}
