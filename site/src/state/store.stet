// The job, which is saved in the browser, and all that follows from it.
import storage
import extra/undo
import widgets/toasts
import ../editing/things { Thing }
import ../model/job { Job }
import ../model/policy { Policy, example_rules }
import ../model/repair { Repair }
import ../model/sample
import ../wording/notices

var history = undo.History<Job>.new(max_steps: 200)

// Earlier versions of the page saved here. It stands in until the next change is saved.
live earlier = storage.slot("repair-scope", sample_job())

// Only this area outlasts a killed browser. An Undo that reached back past another tab's change
// would erase it.
live slot =
  storage.slot("repair-scope", @earlier.value, area: :unsent, on.outside_change: @history.clear())

task warn_of_unreadable_claim {
  run while @slot.is_unreadable or (@slot.found is none and @earlier.is_unreadable)

  toasts.show(
    "The claim that this browser had saved couldn't be read, and nor could your company's rules. Check them before you price a claim.",
    kind: :error,
    duration: 0s,
  )
}

// What a drag would leave if it ended now. The drawings and the estimate show it, but it isn't
// saved.
pub var proposal: Thing? = none

pub live saved = @slot.value
pub live policy = @saved.policy

live shown = if @proposal is some(thing) {
  Job { ..@saved, plan: things.put(@saved.plan, thing) catch _ { @saved.plan } }
} else {
  @saved
}

pub live plan = @shown.plan

pub live proposal_refusal = if @proposal is some(thing) { refusal_of(thing) } else { none }
pub live repair = Repair.of(@shown)
pub live ledger = @repair.ledger
pub live lines = @repair.lines
pub live can_undo = @history.can_undo()
pub live can_redo = @history.can_redo()

pub fn sample_job() -> Job {
  Job { title: "14 Alder Lane (sample)", plan: sample.house(), policy: example_rules }
}

pub fn refusal_of(thing: Thing) -> Text? {
  _ = things.put(@saved.plan, thing) catch fault {
    return notices.refusal(@saved.plan, thing, fault)
  }

  none
}

pub fn propose(thing: Thing?) { @proposal = thing }

// Every change goes through here, and is one step for Undo.
pub fn save(next: Job) {
  if next == @saved { return }
  @history.record(copy @saved)
  @slot.set(next)
}

// Returns false, and says why, if the plan can't take the thing.
pub fn put(thing: Thing) -> ignorable Bool {
  changed = things.put(@saved.plan, thing) catch fault {
    toasts.show(notices.refusal(@saved.plan, thing, fault))
    return false
  }

  if thing is :room(room) and notices.of_room(@saved.plan, changed, room) is some(notice) {
    toasts.show(notice, kind: :warning, duration: 12s)
  }

  save(Job { ..@saved, plan: changed })
  true
}

pub fn remove(id: Int) { save(Job { ..@saved, plan: things.remove(@saved.plan, id) }) }

pub fn change_policy(change: fn(edit Policy)) {
  var changed = copy @policy
  change(edit changed)
  save(Job { ..@saved, policy: changed })
}

pub fn undo() {
  var job = copy @saved
  if @history.undo(edit job) { @slot.set(job) }
}

pub fn redo() {
  var job = copy @saved
  if @history.redo(edit job) { @slot.set(job) }
}
