// Entering the water at dusk.
import test_tabs { BrowserTab, css, wait }
import ../driver {
  Screen, budget, clock_text, drag_to, enter_water, laptop, open_by_touch, open_in, open_plan,
  plan_lines, scrub, selected, water_field,
}

with test_tabs

const ample_budget = "Needed 774.0 m³ Planned 774.0 m³ Left 176.0 m³"

fn plan_on_phone() -> BrowserTab {
  tab = open_by_touch(Screen(390, 800))
  tab.tap("Plan")
  tab
}

fn is_refused(tab: BrowserTab) -> Bool { tab.count(css(".refusal")) > 0 }

test "a finger on the timeline takes the water that she typed" {
  set_time_limit(120s)
  tab = plan_on_phone()
  tab.type(water_field, "390")
  drag_to(tab, 7, 0)
  expect clock_text(tab) == "07:00" and tab.value(water_field) == "390"
  expect budget(tab) == "Needed 774.0 m³ Planned 378.0 m³ Left 12.0 m³ Short 384.0 m³"
  expect plan_lines(tab)[..2] == [
    "Millrace | Portable fan and candles | 00:50–06:50 | 500.5 °·min | 396.0 m³ | Keep valve shut",
    "Heron Flat | Sprinklers | 01:30–06:45 | 383.0 °·min | 378.0 m³",
  ]
}

test "a finger on the timeline refuses too much water" {
  set_time_limit(120s)
  tab = plan_on_phone()
  tab.type(water_field, "951")
  drag_to(tab, 7, 0)
  expect tab.value(water_field) == "950" and is_refused(tab) and budget(tab) == ample_budget
}

test "typing 951 slowly as the night plays never leaves 95" {
  set_time_limit(120s)
  tab = plan_on_phone()
  tab.set_frame_rate(5)
  tab.tap("Play")
  tab.type(water_field, "")
  for key in ["9", "5", "1"] {
    tab.press(key)
    wait(1s)
    expect not budget(tab).contains("Short") and not is_refused(tab)
  }

  expect tab.value(water_field) == "951"
  tab.press("enter")
  expect tab.value(water_field) == "950" and is_refused(tab) and tab.is_visible("Pause")
  drag_to(tab, 7, 0)
  expect budget(tab) == ample_budget
}

type Exit =
  | enter
  | tab_key
  | mouse_on_timeline
  | finger_resting_on_timeline
  | finger_resting_on_handle
  | finger_resting_on_hours
  | interrupted_touch
  | tap_on_budget
  | tap_on_map
  | another_leaf

// A finger that rests is still down afterward.
fn leave(tab: BrowserTab, exit: Exit) {
  sky = css(".sky")
  right_end = tab.bounding_box(sky).width - 1.0
  match exit {
    :enter => tab.press("enter")
    :tab_key => tab.press("tab")
    :mouse_on_timeline => tab.click(sky)
    :finger_resting_on_timeline => tab.finger_down(sky, 100.0, 20.0)
    :finger_resting_on_handle => tab.finger_down(sky, right_end, 20.0)
    :finger_resting_on_hours => tab.finger_down(css(".hours"), 100.0, 8.0)
    :interrupted_touch => {
      tab.finger_down(sky, 100.0, 20.0)
      tab.cancel_touch()
    }
    :tap_on_budget => tab.tap(css(".budget"))
    :tap_on_map => tab.tap(css("#plot-school"))
    :another_leaf => {
      tab.tap("Radio and log")
      tab.tap("Plan")
    }
  }
}

// At any minute, what's planned and what's left add up to the water that the plan began with.
fn water_in_plan(tab: BrowserTab) -> F64 {
  tab.texts(css(".budget dd span"))[1..3].sum(amount => {
    amount.cut(' ').0.to_float() else panic("an amount begins with a number")
  })
}

test "however she leaves the field, the plan is for the water that it shows" {
  set_time_limit(300s)
  var wrong: List<(Exit, Text)> = []
  for exit in Exit.all {
    for (typed, standing) in [("390", 390), ("951", 950)] {
      tab = plan_on_phone()
      scrub(tab, 7, 0)
      tab.type(water_field, typed)
      leave(tab, exit)
      if tab.value(water_field) != "{standing}" or water_in_plan(tab).round() != F64(standing) {
        wrong.push((exit, typed))
      }

      tab.close()
    }
  }

  expect wrong == []
}

test "250.0 is a whole number, and typing its point doesn't step the clock" {
  tab = open_in(laptop, 3, 0)
  tab.click("Plan")
  tab.type(water_field, "")
  for key in ["2", "5", "0", ".", "0", "enter"] { tab.press(key) }
  expect clock_text(tab) == "03:00" and tab.value(water_field) == "250" and not is_refused(tab)
  expect budget(tab) == "Needed at least 251.0 m³ Planned 143.0 m³ Left 107.0 m³ Short 1.0 m³"
  expect plan_lines(tab)
    .has("Heron Flat | Portable fan | 01:30 onward | 9.0 °·min | 108.0 m³ | Keep valve shut")
}

test "a good entry clears the refusal, even if it's the water that already stands" {
  set_time_limit(120s)
  tab = open_plan(7, 0)
  for (typed, refused) in [
    ("951", true), ("950", false), ("773", false), ("951", true), ("951", true), ("773", false),
  ] {
    enter_water(tab, typed)
    expect (typed, is_refused(tab)) == (typed, refused)
  }

  expect budget(tab) == "Needed 774.0 m³ Planned 396.0 m³ Left 377.0 m³ Short 1.0 m³"
}

test "the refusal is about her latest entry, whatever came before, and the last good one stands" {
  set_time_limit(300s)
  entries: List<(Text, Int?)> = [("773", 773), ("950", 950), ("951", none)]
  tab = plan_on_phone()
  var standing = 950, wrong: List<(Exit, Text, Text)> = []
  for exit in [Exit.enter, :tab_key, :interrupted_touch] {
    for first in entries {
      for second in entries {
        for (typed, accepted) in [entries[0], first, second] {
          tab.type(water_field, typed)
          leave(tab, exit)
          standing = accepted else standing
          if is_refused(tab) != (accepted is none) { wrong.push((exit, first.0, second.0)) }
          expect tab.value(water_field) == "{standing}"
            and water_in_plan(tab).round() == F64(standing)
        }
      }
    }
  }

  expect wrong == []
}

test "a refusal stays until she enters something else" {
  set_time_limit(120s)
  tab = plan_on_phone()
  tab.type(water_field, "951")
  tab.key_down("enter")
  tab.key_repeat("enter")
  tab.key_up("enter")
  expect is_refused(tab)
  drag_to(tab, 7, 0)
  expect is_refused(tab)
  tab.type(water_field, "950")
  expect is_refused(tab)
}

test "the click that leaves a refused entry still selects its line" {
  set_time_limit(120s)
  tab = open_in(laptop, 7, 0)
  tab.click("Plan")
  tab.type(water_field, "951")
  tab.point_at(css(".plan li:first-child button"), 100.0, 20.0)
  tab.pointer_down()
  tab.pointer_up()
  expect tab.bounding_box(css(".refusal")).height > 0.0 and selected(tab) == :millrace
}

test "a press on a line selects it and finishes the entry, however that moves the lines" {
  set_time_limit(120s)
  tab = plan_on_phone()
  scrub(tab, 7, 0)
  for is_finger in [true, false] {
    // The refusal comes and goes, with and without a change to the lines above.
    for (typed, standing, title) in [
      ("951", 950, "School"), ("950", 950, "Cottage"), ("390", 390, "Quarry"), ("", 390, "Chapel"),
      ("950", 950, "Orchard"),
    ] {
      line = css(".plan-line", showing: title)
      tab.type(water_field, typed)
      if is_finger { tab.tap(line) } else { tab.click(line) }
      expect selected(tab).title == title
      expect tab.value(water_field) == "{standing}" and water_in_plan(tab).round() == F64(standing)
      expect is_refused(tab) == (typed != "{standing}")
    }
  }
}
