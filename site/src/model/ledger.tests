import ./geometry { rect }

fn need(patch: Int, surface: Surface, area: Rect) -> Entry {
  Entry { part: Part { room: 1, surface, area }, cause: Cause { patch, rule: :wet_floor } }
}

fn charged_to(ledger: Ledger, patch: Int) -> Int {
  ledger.entries.filter(it => it.cause.patch == patch).sum(it => it.part.area.area())
}

test "what two patches share goes to the first" {
  ledger = Ledger.of([need(1, :floor, rect(0, 0, 10, 10)), need(2, :floor, rect(5, 5, 10, 10))])
  expect (charged_to(ledger, 1), charged_to(ledger, 2)) == (100, 75)
}

test "a patch inside another adds nothing" {
  ledger = Ledger.of([need(1, :floor, rect(0, 0, 10, 10)), need(2, :floor, rect(2, 2, 3, 3))])
  expect ledger.entries == [need(1, :floor, rect(0, 0, 10, 10))]
}

test "the same area of two walls is different material" {
  area = rect(0, 0, 10, 10)
  ledger = Ledger.of([need(1, :wallboard(1, :north), area), need(2, :wallboard(1, :south), area)])
  expect (charged_to(ledger, 1), charged_to(ledger, 2)) == (100, 100)
}
