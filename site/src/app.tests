import test_tabs { css, open_tab }

with test_tabs

test "the drawing shows the chosen train, facing the chosen way" {
  tab = open_tab("/")
  expect tab.count(css("#plan .car")) == 8 and tab.count(css("#plan .door")) == 24
  expect tab.texts(css("#plan .flag")) == ["Stop 145.0 m"]

  // The shuttle's door 2B is on its left, which is the platform's side only when it's eastbound.
  tab.click("Shuttle")
  expect tab.texts(css("#plan .tag .name")).join(" ") == "1A 1B 1C 2A 2B 3A 3B 3C"
  tab.click("Westbound")
  expect tab.texts(css("#plan .tag .name")).join(" ") == "1A 1B 1C 2A 3A 3B 3C"
  expect tab.texts(css("#plan .flag")) == ["Stop 53.0 m"]
}
