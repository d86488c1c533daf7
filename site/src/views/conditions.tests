// What a cabinet's Condition does on the page.
import test_tabs { BrowserTab, css, open_tab }
import ../model/fixtures { corner_kitchen }
import ../model/plan { Plan }
import ../model/policy { Policy, example_rules }
import ../steps {
  click_at, drag, lines_in, open_plan, quantity, sample_total, saved_job, total, verdict,
}

with test_tabs

fn open_unpainted(house: Plan) -> BrowserTab {
  open_plan(house, Policy { ..example_rules, painting: :off })
}

// How many cabinets a drawing shows as replaced, and how many as reset.
fn marked(tab: BrowserTab, drawing: Str) -> (Int, Int) {
  expect tab.count(css("{drawing} .new-sign")) == tab.count(css("{drawing} .replaced"))
  (tab.count(css("{drawing} .replaced")), tab.count(css("{drawing} .pulled:not(.replaced)")))
}

test "a Ruined corner base takes its run with it, and what boxes it in once that touches" {
  tab = open_unpainted(corner_kitchen(6))
  expect total(tab) == "$516.00" and marked(tab, "#plan") == (0, 2)
  click_at(tab, 18, 18)
  tab.type("Condition", "Ruined")
  expect verdict(tab) == "It's replaced for patch A, under R1: ruined cabinet."
  expect lines_in(tab, 1) == [
    "Replace wallboard A Stain W1 Flood cut 4 SF × $4.00 $16.00",
    "Replace base cabinet A Stain R1 Ruined cabinet 2 LF × $260.00 $520.00",
    "Replace base cabinet A Stain R2 Match the cabinets 2 LF × $260.00 $520.00",
    "Lift and reset countertop A Stain C4 One-piece top 6 LF × $30.00 $180.00",
    "Pull and reset base cabinet A Stain C5 Blocks a cabinet 1 EA × $160.00 $160.00",
  ]
  expect total(tab) == "$1,396.00" and quantity(tab, "cabinets") == "3 EA"
  expect marked(tab, "#plan") == (2, 1) and marked(tab, "#wall") == (2, 0)

  click_at(tab, 12, 42)
  for _ in 0..6 { tab.press("up") }
  expect verdict(tab) == "It's replaced for patch A, under R2: match the cabinets."
  expect total(tab) == "$1,756.00" and not lines_in(tab, 1).any(it => it.contains("C5"))
  expect tab.texts(css(".room-sums"))
    == ["Wallboard 4 SF Cabinets out 3 EA New cabinets 6 LF Countertop 6 LF"]
}

test "a Ruined cabinet that only blocks another says why it's reset, and an appliance has no Condition" {
  tab = open_unpainted(corner_kitchen(6))
  click_at(tab, 12, 42)
  tab.type("Condition", "Ruined")
  expect verdict(tab)
    == "It comes out for patch A, under C5: blocks a cabinet. It's marked Ruined, but R1 leaves it, since it isn't in water, on new flooring or in the way of work on a wall."
  tab.type("Kind", "Dishwasher")
  expect not tab.is_visible("Condition")
  expect verdict(tab) == "It comes out for patch A, under C5: blocks a cabinet."
}

test "a Condition is saved, stays with a cabinet that's dragged, and is one step for Undo" {
  tab = open_unpainted(corner_kitchen(6))
  click_at(tab, 18, 18)
  tab.type("Condition", "Ruined")
  tab.click("Undo")
  expect tab.value("Condition") == "by_the_rules" and total(tab) == "$516.00"
  tab.click("Redo")
  drag(tab, (18, 18), (102, 18))
  tab.reload()
  moved = saved_job(tab)?.plan.cabinets.first() else panic("the claim is saved")
  expect moved.box.x.from > 48 and moved.condition == :ruined
}

test "a cabinet that dries out is still matched, until nothing in its run is ruined" {
  tab = open_tab("/")
  click_at(tab, 225, 18)
  tab.type("Condition", "Dries out")
  expect verdict(tab)
    == "It's replaced for patch A, under R2: match the cabinets. It dries out, but has to match one that's ruined."
  expect total(tab) == sample_total
  click_at(tab, 150, 18)
  tab.type("Condition", "Dries out")
  expect verdict(tab) == "It comes out for patch A, under C1: wet underneath."
  expect total(tab) == "$5,832.50" and marked(tab, "#plan") == (0, 5)
}

test "a Ruined cabinet that nothing would pull stays, and says why" {
  tab = open_tab("/")
  click_at(tab, 240, 130)
  tab.type("Condition", "Ruined")
  expect verdict(tab)
    == "It stays in place. It's marked Ruined, but R1 leaves it, since it isn't in water, on new flooring or in the way of work on a wall."
  expect total(tab) == sample_total
}
