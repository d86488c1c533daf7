// The estimate as CSV, room by room.
import csv
import ./repair { Repair }

pub fn text(repair: Repair) -> Text {
  claim never panics

  (plan, policy) = (repair.plan, repair.policy)
  var writer = csv.Writer.for_people(',')
  writer.write_row(["Room", "Work", "Patch", "Rule", "Quantity", "Unit", "Unit price", "Amount"])
  for room in plan.rooms {
    for line in repair.lines.all.filter(it => it.heading.room == room.id) {
      (item, cause) = (line.heading.item, line.heading.cause)
      patch = plan.patch(cause.patch) else panic("each line names a patch")
      writer.write_row([
        room.name,
        item.label(),
        "{patch.letter()} {patch.name}",
        "{cause.rule.code} {cause.rule.title}",
        "{line.quantity()}",
        "{line.trade().unit.label}",
        "{item.price(policy)}",
        "{line.amount(policy)}",
      ])
    }
  }

  // Without this mark, Excel doesn't read the file as UTF-8.
  "\u{feff}{writer.take_text()}"
}
