// The field that she's typing in. Its entry counts once she leaves it.
import browser

fn field() -> Element? { document.query_selector("input:not([type=range]):focus") }

pub fn is_in_field() -> Bool { field() is not none }

pub fn leave_field() {
  if field() is some(focused) { focused.blur() }
}
