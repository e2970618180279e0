// Where things are in the window, as they're drawn right now, and scrolling them into sight.
import page { Rect }
import ../rules/estate { Block }

// The elements that other files measure or scroll to. The view that draws one gives it its id from
// here, so none is found by a class name.
pub type Landmark =
  | timeline
  | map
  | plot(Block)
  | plot_words(Block)
  | inspector
  | inspector_header
  | notebook
  | plan
  | plan_settings

pub fn Landmark.id(self) -> HtmlName {
  match self {
    :timeline => "timeline"
    :map => "map"
    :plot(block) => "plot-{block.name}"
    :plot_words(block) => "words-on-{block.name}"
    :inspector => "inspector"
    :inspector_header => "inspector-header"
    :notebook => "notebook"
    :plan => "plan"
    :plan_settings => "plan-settings"
  }
}

pub fn Landmark.selector(self) -> Text { "#{@id()}" }

pub fn Landmark.is_drawn(self) -> Bool { page.exists(@selector()) }

// Stet's widgets draw elements that can't be given an id. To measure one that's inside the
// landmark, pass its selector as `part`.
pub fn Landmark.box(self, part: Str = "") -> Rect {
  selector = "{@selector()} {part}"
  page.rect(selector) else panic("{selector} isn't drawn")
}

pub fn Landmark.top(self) -> F64 { @box().y }

pub fn Landmark.bottom(self, part: Str = "") -> F64 {
  found = @box(part: part)
  found.y + found.height
}

pub fn window_height() -> F64 { F64(Window.size().1) }

// Each scroll goes only as far as it has to. So the second does nothing unless `whole` is too tall
// for the window, and then it makes sure of the part that matters most.
pub fn bring_into_sight(whole: Landmark, at_least: Landmark) {
  Window.scroll_into_view(whole.id())
  Window.scroll_into_view(at_least.id())
}
