// Starting a claim, and moving one in and out of the browser.
import browser
import json
import widgets/dialog
import widgets/toasts
import ../model/job { Job }
import ../model/plan { Plan }
import ../model/sample
import ../model/spreadsheet
import ./editor
import ./store

// The company's rules outlast any one claim.
pub action start_blank() {
  skip if running

  if not await may_replace() { return }
  begin(Job { ..store.saved, title: "", plan: Plan {} })
  editor.choose_tool(:room)
}

pub action start_sample() {
  skip if running

  if await may_replace() { begin(Job { ..store.sample_job(), policy: store.policy }) }
}

pub action open(file: File) {
  queue if running

  text = await Files.read_text(file) else ""
  var opened = json.try_decode<Job>(text) else return toasts.show(
    "That isn't a claim that this page saved, so nothing was changed.",
    kind: :error,
  )

  if not await may_replace() { return }
  if opened.policy != store.policy and not await takes_rules() { opened.policy = store.policy }
  begin(opened)
}

fn may_replace() -> Bool {
  if store.saved.plan == (Plan {}) or store.saved.plan == sample.house() { return true }
  await dialog.confirm(
    "Replace this claim?",
    detail: "The browser holds one claim at a time. To keep this one, save it to a file first.",
    accept: "Replace",
    is_destructive: true,
  )
}

fn takes_rules() -> Bool {
  await dialog.confirm(
    "Use this file's rules?",
    detail: "It was scoped under other rules or prices than yours. If you use them, they replace yours, for later claims too. If you keep yours, its estimate may change.",
    accept: "Use the file's",
    decline: "Keep mine",
    is_destructive: true,
  )
}

fn begin(next: Job) {
  editor.choose_tool(:select)
  editor.select(none)
  store.save(next)
  editor.show_whole_plan()
}

pub fn save_claim() {
  Files.download(File([json.encode(store.saved)], "{file_name()}.json"))
}

pub fn save_spreadsheet() {
  Files.download(File([spreadsheet.text(store.repair)], "{file_name()}.csv"))
}

fn file_name() -> Text {
  if store.saved.title.is_blank() { "Claim" } else { store.saved.title }
}
