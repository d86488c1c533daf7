// The estimate: the quantity of each trade, and then each room's lines.
import fields
import locale
import extra/data_table { Query }
import ../model/estimate { Heading, Line, Lines, Quantity, Trade }
import ../model/plan { Room }
import ../model/policy { Usd }
import ../state/editor
import ../state/store
import ../wording/thing_wording

data Row { id: Text, heading: Heading, quantity: Quantity, amount: Usd }
Row is fields.Fields

pub fn dollars(amount: Usd) -> Text { locale.money(amount, "USD") }

pub view EstimatePanel() {
  <div class="estimate" on.pointerleave={editor.trace_line(none)}>
    for room in store.plan.rooms {
      lines = store.lines.filter(it => it.heading.room == room.id)
      if not lines.all.is_empty() { <RoomLines room={room} lines={lines}/> }
    }
    if store.lines.all.is_empty() {
      <p class="empty">
        "Nothing has to be replaced yet. Drag a wet patch over a floor or up a wall."
      </p>
    }
  </div>
}

pub view Totals() {
  rooms = store.plan.rooms.map(it => it.id)

  <dl class="totals">
    for trade in Trade.all {
      <div data-trade={trade}>
        <dt>{trade.label}</dt>
        <dd><Measure quantity={store.repair.quantity_of(trade, rooms)} trade={trade}/></dd>
      </div>
    }
    <div class="grand-total">
      <dt>"Total"</dt>
      <dd>{dollars(store.lines.total(store.policy))}</dd>
    </div>
  </dl>
}

view Measure(quantity: Quantity, trade: Trade) {
  "{locale.number(quantity)} " <small>{trade.unit.label}</small>
}

view RoomLines(room: Room, lines: Lines) {
  live columns = [
    data_table.column(
      "heading",
      "Work, patch and rule",
      sortable: false,
      cell_class: "wrap",
      has_data: false,
    ),
    data_table.column("quantity", "Quantity", sortable: false),
    data_table.column("amount", "Amount", sortable: false),
  ]
  live rows = lines.all.map(row_for)
  live table =
    data_table.table(@rows, row => row.id, @columns, Query { page_size: max(1, lines.all.size) })

  <section class="room-lines" data-room={room.id}>
    <h3>
      {room.name} " " <span class="subtotal">{dollars(lines.total(store.policy))}</span>
    </h3>
    if not editor.is_reporting { <Slivers room={room}/> }
    <p class="room-sums">
      for trade in Trade.all {
        quantity = store.repair.quantity_of(trade, [room.id])
        if quantity == 0 { continue }
        <span data-trade={trade}>
          "{trade.label} " <Measure quantity={quantity} trade={trade}/>
        </span>
        " "
      }
    </p>
    <data_table.Table table={@table} label="Estimate for {room.name}" cards={false}>
      view row(index, row) {
        <data_table.TableRow
          table={@table}
          index={index}
          row={row}
          cell={Cell}
          on.pointerenter={editor.trace_line(row.record.heading)}
          on.focusin={editor.trace_line(row.record.heading)}
          on.focusout={editor.trace_line(none)}
        />
      }
    </data_table.Table>
  </section>
}

view Slivers(room: Room) {
  for patch in store.plan.patches {
    warning = thing_wording.sliver_warning(patch, room) else continue
    <button class="plain sliver" on.click={editor.go_to(patch.id)}>{warning}</button>
  }
}

fn row_for(line: Line) -> Row {
  cause = line.heading.cause
  Row {
    id: "{cause.patch} {cause.rule.code} {line.heading.item.label()}",
    heading: line.heading,
    quantity: line.quantity(),
    amount: line.amount(store.policy),
  }
}

view Cell(row: Row, field: Text) {
  match field {
    "heading" => <Work heading={row.heading}/>
    "quantity" => {
      <Measure quantity={row.quantity} trade={estimate.trade_of(row.heading.item)}/>
      " " <small class="rate">"× {dollars(row.heading.item.price(store.policy))}"</small>
    }
    else => "{dollars(row.amount)}"
  }
}

view Work(heading: Heading) {
  patch = store.plan.patch(heading.cause.patch) else return
  rule = heading.cause.rule

  <div
    class="work"
    class.marked={editor.selected?.id() == patch.id}
    data-trade={estimate.trade_of(heading.item)}
  >
    {heading.item.label()}
  </div>
  <div class="cause">
    <button class="link" on.click={editor.go_to(patch.id)}>
      <span class="letter">{patch.letter()}</span> " {patch.name}"
    </button>
    " "
    <button class="link" on.click={editor.show_rule(rule)}>
      <b>{rule.code}</b> " {rule.title}"
    </button>
  </div>
}
