import test_tabs { css, open_blank_tab }

with test_tabs

test "a measurement that's typed is kept when a finger taps the next room" {
  tab = open_blank_tab()
  tab.add_touch_screen()
  tab.visit("/")
  tab.tap(css(".contents button", showing: "Dining room"))
  tab.type("East–west", "15")
  tab.finger_down(css("#plan"), 320.0, 260.0)
  tab.finger_up()
  expect tab.texts(css(".inspector h2")) == ["Living room"]
  expect tab.texts(css(".rooms button"))[1] == "Dining room 15' × 12'"
}
