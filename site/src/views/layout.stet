// Where things are in the window, as they're drawn right now.
import page { Rect }

pub fn box(selector: Str) -> Rect { page.rect(selector) else panic("{selector} isn't drawn") }

pub fn bottom(selector: Str) -> F64 {
  found = box(selector)
  found.y + found.height
}

pub fn window_height() -> F64 { F64(Window.size().1) }
