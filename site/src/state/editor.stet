// What the adjuster is looking at and working with. None of it is saved.
import extra/gestures { Motion }
import ../editing/camera { Camera, Frame }
import ../editing/drags { Drag }
import ../editing/picking
import ../editing/reshaping
import ../editing/snapping { Pointer }
import ../editing/things { Thing }
import ../editing/tools { Tool }
import ../model/estimate { Heading }
import ../model/geometry { Point, Side }
import ../model/plan { CabinetKind }
import ../model/rule { Rule }
import ../model/walls { Wall }
import ./store

pub table Panel | label: Str {
  estimate      | "Estimate"
  rules         | "Company rules"
}

pub var is_reporting = false
pub var panel = Panel.estimate
pub var tool = Tool.select
pub var cabinet_kind = CabinetKind.base
pub var drag: Drag? = none
pub var camera = Camera.fitting(store.saved.plan)
var selected_id: Int? = none
var faced_room: Int? = none
var faced_side = Side.north

// The line of the estimate that the pointer or the focus is on.
pub var traced: Heading? = none

pub live selected = if @selected_id is some(id) { things.find(store.plan, id) } else { none }

// The material that makes up the traced line, which the drawings light up.
pub live traced_parts = if @traced is some(heading) {
  store.repair.parts_under(heading)
} else {
  []
}

// The wall view shows the traced line's wall for as long as it's traced.
pub live wall: Wall? = match @traced_parts.first()?.surface {
  some(:wallboard(room, side)) | some(:baseboard(room, side)) => wall_of(room, side)
  some(:wall_paint(room, side)) | some(:baseboard_paint(room, side)) => wall_of(room, side)
  else => wall_of(@faced_room, @faced_side)
}

fn wall_of(room: Int?, side: Side) -> Wall? {
  found = store.plan.rooms.first_where(it => room == it.id)
  Wall { room: found else try store.plan.rooms.first(), side }
}

pub fn face_wall(room: Int, side: Side) { (@faced_room, @faced_side) = (room, side) }

// A field saves its entry when it's left, but not when it's taken away. A mouse leaves it by
// pressing elsewhere, and whatever else could take it away has to call this, a draw ahead.
pub fn finish_typing() {
  if not Window.find("input:focus", "").is_empty() { Window.focus("app") }
}

pub fn show_report(is_shown: Bool) {
  cancel_drag()
  @is_reporting = is_shown
  @traced = none
}

// Selects something from a list, which may be in the report or far down a phone's page.
pub fn go_to(id: Int) {
  show_report(false)
  select(id)
  Window.scroll_into_view("plan")
}

pub fn show_panel(chosen: Panel) {
  @panel = chosen
  @traced = none
}

pub fn show_rule(rule: Rule) {
  show_report(false)
  show_panel(:rules)
  Window.focus("rule-{rule.name}")
}

pub fn trace_line(heading: Heading?) { @traced = heading }

pub fn select(id: Int?) {
  @selected_id = id
  thing = @selected else return
  @tool = :select
  face_toward(thing)
}

fn face_toward(thing: Thing) {
  if picking.wall_for(store.plan, thing, @faced_side) is some(near) {
    face_wall(near.room.id, near.side)
  }
}

pub fn choose_tool(chosen: Tool) {
  cancel_drag()
  @tool = chosen
  if chosen != :select { select(none) }
}

pub fn choose_cabinet(kind: CabinetKind) { @cabinet_kind = kind }

// A finger on each drawing would steer one drag with two sets of coordinates, so that cancels it.
pub fn begin_drag(begun: Drag) {
  if @drag is not none { return cancel_drag() }
  @drag = begun
  @traced = none
}

pub fn drag_to(pointer: Pointer) {
  if @drag is some(drag) { store.propose(drag.outcome(store.saved.plan, pointer)) }
}

pub fn cancel_drag() {
  @drag = none
  store.propose(none)
}

// Cabinets come in rows, so their tool stays in hand. The others give way to Select, so that
// what's just been drawn can be adjusted.
pub fn drop() {
  dropped = copy store.proposal
  cancel_drag()
  thing = dropped else return
  if not store.put(thing) { return }
  if @tool == :cabinet and thing is :cabinet(_) { face_toward(thing) } else { select(thing.id()) }
}

// With nothing selected, this moves the view, and so the place where Enter uses a tool.
pub fn nudge(by: Point) {
  if @drag is not none { return }
  if @selected is some(thing) { store.put(reshaping.nudged(thing, by)) } else { @camera.shift(by) }
}

pub fn delete_selected() {
  store.remove(@selected_id else return)
  select(none)
}

pub fn move_camera(motion: Motion, frame: Frame) { @camera.follow(motion, frame) }

pub fn zoom(factor: F64) { @camera.zoom(factor) }

pub fn show_whole_plan() { @camera = Camera.fitting(store.saved.plan) }
