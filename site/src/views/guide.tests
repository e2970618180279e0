import test_tabs { css, open_tab }

with test_tabs

test "the guide gives each stage's limit" {
  tab = open_tab("/")
  tab.click("Guide")
  expect tab.texts(css(".limits dd")) == ["−9.4°", "−3.5°", "−2.2°", "−1.7°", "−1.1°"]
  tab.click("Close")
  expect tab.count(css(".guide")) == 0
  tab.press("?")
  expect tab.is_visible("Back 15 minutes")
}

test "the guide explains the map's switch, and its stripes" {
  tab = open_tab("/")
  tab.click("Guide")
  expect tab.has_text(css(".about-map"), "the lowest reading at its buds since 21:00")
  expect tab.has_text(css(".about-map"), "A striped block's sensor has been silent")
}

test "the guide explains the plan, and gives its limits" {
  tab = open_tab("/")
  tab.click("Guide")
  expect tab.is_visible("Planning tonight")
  expect tab.has_text(
    css(".about-plan"),
    "repeats last night's shape, and counts nothing after 07:00",
  )
}
