import test_tabs { BrowserTab, css }
import ../driver { laptop, open_at, open_in, scrub, selected }

with test_tabs

test "the route builds as the night goes on, and shrinks when it's wound back" {
  tab = open_at(7, 0)
  expect tab.texts(css(".stop b")).join(", ")
    == "Millrace, Heron Flat, Fox Gully, Quarry, School, Cottage, Walnut, Sun Trap, Chapel, Orchard"
  expect tab.texts(css(".stop small"))[..3] == ["Pond ran dry", "Pond ran dry", "Silent sensor"]
  scrub(tab, 22, 30)
  expect tab.texts(css(".stop b")) == ["Orchard"]
    and tab.texts(css(".evidence")) == ["0 min silent"]
  scrub(tab, 22, 29)
  expect tab.count(css(".stop, .pin")) == 0 and tab.count(css(".route .nothing-yet")) == 1
}

test "the heading counts the stops, and says “so far” until sunrise" {
  tab = open_in(laptop, 22, 29)
  for (hour, minute, heading) in [
    (22, 29, "0 stops so far, worst first"),
    (22, 30, "1 stop so far, worst first"),
    (6, 19, "10 stops so far, worst first"),
    (6, 20, "10 stops, worst first"),
  ] {
    scrub(tab, hour, minute)
    expect tab.texts(css(".route header small")) == [heading]
  }
}

test "a stop gives the cold that was measured there" {
  // Quarry's nine readings since 04:00 are 0, 0, 1, 1, 1, 2, 3, 3 and 4 tenths below its limit.
  tab = open_at(4, 45)
  tab.click(css(".stop b", text: "Quarry"))
  expect tab.texts(css(".stop[aria-pressed=true] .evidence")) == ["7.5 °·min"]
  expect selected(tab) == :quarry
}

fn cause_and_evidence(tab: BrowserTab, title: Str) -> (Text, Text) {
  index = tab.texts(css(".stop b")).find(title) else panic("the block isn't on the route")
  (tab.texts(css(".stop small"))[index], tab.texts(css(".evidence"))[index])
}

test "a stop names the cause that has done most harm by the clock" {
  tab = open_at(6, 0)
  for (hour, minute, cause, cold) in [
    (6, 0, "Breakdown", "84.5 °·min"),
    (6, 1, "Pond ran dry", "87.9 °·min"),
    (6, 15, "Pond ran dry", "137.0 °·min"),
    (7, 0, "Pond ran dry", "204.0 °·min"),
    (6, 0, "Breakdown", "84.5 °·min"),
  ] {
    scrub(tab, hour, minute)
    expect cause_and_evidence(tab, "Millrace") == (cause, cold)
  }
}

test "a stop opens its block's latest spell, even if it names the cause of another" {
  tab = open_in(laptop, 6, 0)
  expect cause_and_evidence(tab, "Millrace").0 == "Breakdown"
  tab.click(css(".stop b", text: "Millrace"))
  expect tab.texts(css(".picker [aria-pressed=true]")) == ["05:45–now cold spell"]
  expect tab.texts(css(".findings b")) == ["Pond ran dry · 15 min"]
}

test "a stop names a cause in the minute that it joins the route" {
  expect cause_and_evidence(open_at(2, 25), "Walnut") == ("Late start", "0.0 °·min")
}

test "the map's trail visits the numbers in the list's order" {
  tab = open_at(3, 5)
  expect tab.texts(css(".stop b")) == ["Millrace", "Orchard", "Walnut"]
  expect tab.attribute(css(".trail"), "d") == "M443.5 315.5 75.5 359.0 344.5 219.5"
  expect tab.texts(css(".pin")) == ["1", "2", "3"]
}

test "a bar never passes silence off as measured cold" {
  // Walnut's 65.5 fills its bar. Fox Gully's 95 silent minutes weigh 47.5, which is 72.5% of that.
  tab = open_at(4, 45)
  for (part, width) in [
    ("li:nth-child(1) .measured", "width: 100%"),
    ("li:nth-child(3) .measured", "width: 0%"),
    ("li:nth-child(3) .assumed", "width: 72.5"),
  ] {
    expect (tab.attribute(css(part), "style") else "").contains(width)
  }
}
