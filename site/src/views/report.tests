import test_tabs { css, open_tab }
import ../steps { choose_listed, lines_in, sample_total, total }

with test_tabs

test "the report has the estimate, each wall that's cut, and the rules that were used" {
  tab = open_tab("/")
  hall = lines_in(tab, 3)
  tab.click("Report")
  expect tab.texts(css(".report header > *"))
    == ["14 Alder Lane (sample)", "Water damage repair scope · Mar 1, 2027"]
  expect total(tab) == sample_total and lines_in(tab, 3) == hall
  expect tab.name_of(css(".report-walls svg")) == "Kitchen, north wall"
  codes = tab.texts(css(".rules-applied b")).map(it => it.first_bytes(2)).join(" ")
  expect codes == "F1 F2 F3 W1 B1 B3 R1 R2 C1 C2 C4 P1"
  expect tab.texts(css(".rules-applied p"))[4]
    == `B1 Wet baseboard. Replace wet baseboard and 12" past each end.`
}

test "keys don't change the plan behind the report, and a line leads back to its patch" {
  tab = open_tab("/")
  choose_listed(tab, "Run-off")
  tab.click("Report")
  tab.press("delete")
  tab.click(css(".cause button", showing: "Behind the dishwasher"))
  expect tab.texts(css(".inspector h2")) == ["Patch B"] and tab.is_disabled("Undo")
}

test "printing from the plan prints the report" {
  tab = open_tab("/")
  tab.set_printing(true)
  expect tab.is_visible("Rules applied") and not tab.is_visible(css(".report-desk nav"))
}
