# The mistakes that plant-mistakes plants, each with the proof or the test that has to catch it.

# Mistakes in the model's rules.

B1 leaves the end of the wet baseboard
  in: model/baseboard.stet
  right: soaked.area.x.grown(policy.wall_margin)
  wrong: soaked.area.x.grown(policy.wall_margin - 1)
  by: a proof

There's no baseboard behind any appliance
  in: model/plan.stet
  right: @mount == :built_in or
  wrong: @mount != :hung or
  by: a proof

A doorway is taken to reach the ceiling
  in: model/wallboard.stet
  right: if it.kind == :doorway { door_height } else { room.ceiling }
  wrong: room.ceiling
  by: a proof

A cabinet with just the room to work is left
  in: model/cabinets.stet
  right: is_near_wall(cabinet, room, side, policy.working_room)
  wrong: is_near_wall(cabinet, room, side, policy.working_room - 1)
  by: a proof

Baseboard is listed as countertop
  in: model/estimate.stet
  right: :baseboard(_, _) => :baseboard
  wrong: :baseboard(_, _) => :countertop
  by: a proof

A wall cabinet is priced as an appliance
  in: model/estimate.stet
  right: kind.mount == :appliance
  wrong: kind.mount != :built_in
  by: a proof

A countertop is measured in square feet
  in: model/estimate.stet
  right: "Countertop"      | :linear_feet
  wrong: "Countertop"      | :square_feet
  by: a proof

A line carries on from other rooms
  in: model/estimate.stet
  right: it.heading.room == heading.room and it.heading.item
  wrong: it.heading.item
  by: a proof

A pulled cabinet is given its room's id
  in: model/cabinets.stet
  right: surface: :cabinet(cabinet.id)
  wrong: surface: :cabinet(cabinet.room)
  by: a proof

The CSV looks up a patch by its room
  in: model/spreadsheet.stet
  right: plan.patch(cause.patch)
  wrong: plan.patch(room.id)
  by: a proof

The note on a cabinet looks up a patch by its room
  in: wording/thing_wording.stet
  right: plan.patch(cause.patch)
  wrong: plan.patch(cabinet.room)
  by: a proof

A price can be large enough to overflow
  in: model/policy.stet
  right: it <= 100_000,
  wrong: it <= 100_000_000_000,
  by: a proof

Only neighbors in the list are checked for overlap
  in: model/faults.stet
  right: items[..later].any(
  wrong: items[max(0, later - 1)..later].any(
  by: a proof

An opening may overhang its wall
  in: model/plan.stet
  right: @box.edge(side).contains(run)
  wrong: @box.edge(side).overlaps(run)
  by: a proof

A deleted room leaves its cabinets
  in: editing/things.stet
  right: it.id != id and it.room != id
  wrong: it.id != id
  by: a proof

A cut takes the floor's margin
  in: model/wallboard.stet
  right: grown(policy.wall_margin)
  wrong: grown(policy.floor_margin)
  by: model/recount.tests, agree with a recount

Wicking is charged to the far side's rule
  in: model/scope.stet
  right: :wicking => wallboard.wicking(plan, policy, patch)
  wrong: :wicking => wallboard.far_side(plan, policy, patch)
  by: model/recount.tests, agree with a recount

A countertop runs through a wall
  in: model/cabinets.stet
  right: (a.room == b.room
  wrong: (a.room > 0
  by: model/recount.tests, agree with a recount

A countertop is measured along its side
  in: model/cabinets.stet
  right: it.box.edge(it.back).span
  wrong: it.box.x
  by: model/recount.tests, agree with a recount

Halves are rounded to even
  in: model/estimate.stet
  right: @trade().unit.size, :half_up
  wrong: @trade().unit.size, :half_even
  by: model/estimate.tests, half a hundredth

The CSV lists lines under other rooms
  in: model/spreadsheet.stet
  right: it.heading.room == room.id
  wrong: it.heading.room != room.id
  by: model/spreadsheet.tests, each line is one row

A refrigerator hides the wall behind it
  in: model/paint.stet
  right: it.kind.is_fitted() or it.kind.mount == :hung
  wrong: it.kind != :range
  by: a proof

Paint stops at a doorway
  in: model/stretches.stet
  right: it.kind == :open and it.run.overlaps(wall)
  wrong: it.run.overlaps(wall)
  by: a proof

A wall only runs on one way
  in: model/stretches.stet
  right: runs_on(plan, a, b) or runs_on(plan, b, a)
  wrong: runs_on(plan, a, b)
  by: a proof

Paint crosses a No wall gap
  in: model/stretches.stet
  right: it.kind == :open and it.run.overlaps(wall)
  wrong: it.kind == :open and it.run == wall
  by: model/recount.tests, agree with a recount

A run passes through any appliance
  in: model/replacement.stet
  right: a.kind.is_fitted() and b.kind.is_fitted()
  wrong: b.kind.mount != :hung
  by: model/replacement.tests, run_of

A threshold ends the room for R2 and P2
  in: model/joins.stet
  right: a.box.abuts(b.box) and plan.openings.any(it => it.kind == :open and it.joins(
  wrong: a.box.abuts(b.box) and plan.openings.any(it => not it.has_threshold and it.kind == :open and it.joins(
  by: model/recount.tests, agree with a recount

A closet is taken past a threshold
  in: model/flooring.stet
  right: opening.kind == :doorway and carries_floor(opening, from, to)
  wrong: opening.kind == :doorway and from.finish == to.finish and opening.joins(from, to)
  by: a proof

A closet's other parts are left
  in: model/flooring.stet
  right: open_floor(plan, plan.rooms.filter(to => rooms.any(from => is_closet_of(plan, from, to))))
  wrong: plan.rooms.filter(to => rooms.any(from => is_closet_of(plan, from, to)))
  by: model/recount.tests, agree with a recount

A wet room loses its closet when it's marked as one
  in: model/flooring.stet
  right: rooms.any(from => is_closet_of(
  wrong: rooms.any(from => not from.is_closet and is_closet_of(
  by: model/closets.tests, takes no new flooring away

An arrow leads back out of a closet
  in: model/arrows.stet
  right: (reached.has(a) and leads_to_closet(opening, a, b))
  wrong: leads_to_closet(opening, b, a)
  by: model/arrows.tests, never leads back out

# Mistakes in the page.

Thresholds aren't drawn
  in: views/plan_drawing.stet
  right: if opening.has_threshold {
  wrong: if opening.has_threshold and opening.kind == :open {
  by: app.tests, where the sample's flooring spreads

A threshold is drawn too wide
  in: views/plan_drawing.stet
  right: rx="1" area={opening.run.widened(half_wall)}
  wrong: rx="1" area={opening.run.widened(half_wall).grown(2)}
  by: app.tests, where the sample's flooring spreads

The Ceiling field is ignored
  in: views/inspector.stet
  right: ceiling: value
  wrong: ceiling: 96
  by: views/inspector.tests, as high as the room's own ceiling

A patch gives the wrong reason for having no lines
  in: wording/thing_wording.stet
  right: if Rule.all.all(
  wrong: if Rule.all.any(
  by: views/inspector.tests, a patch with no lines says why

Open both sides does nothing
  in: views/rules_panel.stet
  right: it.opens_far_side = value
  wrong: it.opens_far_side = false
  by: views/rules_panel.tests, opening both sides

Room to work sets another margin
  in: views/rules_panel.stet
  right: it.working_room = value
  wrong: it.wall_margin = value
  by: views/rules_panel.tests, a washer six inches

New baseboard is drawn in the wall
  in: views/plan_drawing.stet
  right: part.area.x, half_wall, half_wall + 2)
  wrong: part.area.x, -half_wall, half_wall)
  by: views/rules_panel.tests, the plan draws the baseboard and countertop

A lifted countertop is drawn at the back
  in: views/plan_drawing.stet
  right: cabinet.box.band(front, cabinet.box.edge(front).span, -1, 1)
  wrong: cabinet.box.band(cabinet.back, cabinet.box.edge(front).span, -1, 1)
  by: views/rules_panel.tests, the plan draws the baseboard and countertop

A closet's panel explains the doorway from a dry room
  in: wording/closet_wording.stet
  right: .min_by(
  wrong: .max_by(
  by: wording/closet_wording.tests, what breaks the floor

Every floor's price is saved as hardwood's
  in: views/rules_panel.stet
  right: it.terms(finish).price = value
  wrong: it.terms(:hardwood).price = value
  by: views/rules_panel.tests, each number is saved

The cabinets' field shows the appliances' price
  in: views/rules_panel.stet
  right: price={policy.cabinet_price}
  wrong: price={policy.appliance_price}
  by: views/rules_panel.tests, each number is saved

A switch shows another's setting
  in: views/rules_panel.stet
  right: is_on={policy.opens_far_side}
  wrong: is_on={policy.replaces_whole_baseboard}
  by: views/rules_panel.tests, each switch changes

Every floor's reach is saved as hardwood's
  in: views/rules_panel.stet
  right: it.terms(finish).reach = value
  wrong: it.terms(:hardwood).reach = value
  by: views/rules_panel.tests, each finish has its own

A cabinet's depth sets its width
  in: views/inspector.stet
  right: reshape(cabinet.back, cabinet.width(), value)
  wrong: reshape(cabinet.back, value, cabinet.depth())
  by: views/inspector.tests, each measurement

C3's wording gives another margin
  in: wording/rule_wording.stet
  right: {policy.working_room}\" in front of wallboard
  wrong: {policy.wall_margin}\" in front of wallboard
  by: wording/rule_wording.tests, an old claim's rules

The report words every rule alike
  in: views/report.stet
  right: describe(rule,
  wrong: describe(:under_cut,
  by: views/report.tests, the report has the estimate

A wall shows the countertops across the room
  in: views/wall_drawing.stet
  right: wall.side, 0)
  wrong: wall.side, 999)
  by: views/wall_view.tests, only its own countertops

# Mistakes in what an edit changes, and in what's said of it.

Water snaps to a distant room
  in: editing/water.stet
  right: it.touches(unsnapped)
  wrong: it.grown(24).touches(unsnapped)
  by: editing/water.tests, has no say

Moved water isn't kept from under cabinets
  in: editing/water.stet
  right: Snap { unsnapped, snapped, keeps_size: pull.grip
  wrong: Snap { unsnapped: snapped, snapped, keeps_size: pull.grip
  by: a proof

A shortened wall slides what's on it
  in: editing/things.stet
  right: .shared(room.edge(side).span)
  wrong: .slid_into(room.edge(side).span)
  by: a proof

A lost opening goes unsaid while another is left
  in: wording/notices.stet
  right: if lost == 0 {
  wrong: if lost == 0 or not joining.is_empty() {
  by: wording/notices.tests, has stopped joining

A cabinet that stays wet is named too
  in: editing/wetting.stet
  right: other.cabinets.any(it => it.id == cabinet.id)
  wrong: other.cabinets.has(cabinet)
  by: wording/notices.tests, started or stopped wetting

The page scrolls under a finger that holds a patch
  in: views/wall_view.stet
  right: editor.drag != :scroll
  wrong: editor.drag is none
  by: views/wall_view.tests, a finger still raises
