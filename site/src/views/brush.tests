import test_tabs { BrowserTab, css, open_tab }
import ../driving/screens { open_screen, open_tall_tab, tall_height }

with test_tabs

fn point_at(tab: BrowserTab, points: F64) {
  width = tab.bounding_box(css(".brush")).width
  tab.point_at(css(".brush"), (points + 20.0) / 40.0 * width, 30.0)
}

fn start_drag(tab: BrowserTab, from: F64, to: F64) {
  point_at(tab, from)
  tab.pointer_down()
  point_at(tab, to)
}

fn summary(tab: BrowserTab) -> Text { tab.texts(css(".brushed")).join("") }

test "the brush starts on the models nearest the threshold" {
  tab = open_tab("/")
  expect summary(tab) == "7 of 17 models, −3 to +3"
  expect tab.attribute(css(".band"), "style") == "left: 42.5%; right: 42.5%;"
}

test "a drag brushes the models that it covers, and ends when it's let go" {
  tab = open_tab("/")
  start_drag(tab, -10.0, -5.0)
  tab.pointer_up()
  point_at(tab, 12.0)
  expect summary(tab) == "3 of 17 models, −10 to −5"
  expect tab.texts(css(".lane:not(.outside) .name")) == ["Merlin", "Dunlin Electric", "Curlew"]
}

test "Escape undoes a drag, even if the pointer goes on moving" {
  tab = open_tab("/")
  start_drag(tab, 0.0, 7.0)
  expect summary(tab) == "5 of 17 models, +4 to +10"
  tab.press("escape")
  point_at(tab, 12.0)
  tab.pointer_up()
  expect summary(tab) == "7 of 17 models, −3 to +3"
}

test "a drag that ends where it began leaves the brush as it was" {
  tab = open_tab("/")
  start_drag(tab, 8.0, 14.0)
  point_at(tab, 8.0)
  tab.pointer_up()
  expect summary(tab) == "7 of 17 models, −3 to +3"
}

test "the slider and the presets move the brush too" {
  tab = open_tab("/")
  tab.type("Least margin", "1")
  expect tab.texts(css(".lane:not(.outside) .name")) == ["Dunlin Hybrid", "Curlew Electric"]
  tab.click("Failing")
  expect summary(tab) == "6 of 17 models, −20 to 0"
  tab.click("All")
  expect summary(tab) == "17 of 17 models" and tab.count(css(".band")) == 0
}

// A browser moves the middle of a thumb between points half a thumb in from its input's ends.
fn thumb_x(tab: BrowserTab, label: Str) -> F64 {
  (low, high) = (number(tab.attribute(label, "min")), number(tab.attribute(label, "max")))
  fraction = if low == high { 0.0 } else { (number(tab.value(label)) - low) / (high - low) }
  input = tab.bounding_box(label)
  input.x + 8.0 + fraction * (input.width - 16.0)
}

fn number(text: Text?) -> F64 { (text else "").to_float() else panic("a slider has numbers") }

fn expect_thumbs_under_edges(tab: BrowserTab) {
  band = tab.bounding_box(css(".band"))
  expect (thumb_x(tab, "Least margin") - band.x).abs() < 1.0
  expect (thumb_x(tab, "Greatest margin") - (band.x + band.width)).abs() < 1.0
}

test "the slider's thumbs sit under the band's edges" { expect_thumbs_under_edges(open_tab("/")) }

fn set_band(tab: BrowserTab, low: Int, high: Int) {
  tab.click("All")
  tab.type("Least margin", "{low}")
  tab.type("Greatest margin", "{high}")
}

test "the thumbs are under the edges of any band, on any screen" {
  set_time_limit(2m)
  (width, is_touch) = each((360, true), (900, false), (1440, false))
  tab = open_screen(width, height: tall_height, is_touch: is_touch)
  for (low, high) in [(-20, 0), (-20, -19), (-11, 17), (4, 5), (8, 20)] {
    set_band(tab, low, high)
    expect_thumbs_under_edges(tab)
  }
}

// The offset is in pixels.
fn point_at_slider(tab: BrowserTab, points: Int, offset: F64) {
  (axis, slider) = (tab.bounding_box(css(".brush")), tab.bounding_box(css(".slider")))
  x = axis.x + F64(points + 20) / 40.0 * axis.width + offset
  tab.point_at(css(".slider"), x - slider.x, slider.height / 2.0)
}

fn drag_thumb(tab: BrowserTab, from: Int, to: Int, offset: F64) {
  point_at_slider(tab, from, offset)
  tab.pointer_down()
  point_at_slider(tab, to, offset)
  tab.pointer_up()
}

fn thumbs(tab: BrowserTab) -> Text { "{tab.value("Least margin")} {tab.value("Greatest margin")}" }

test "either thumb can be dragged from under its edge, however near the other one is" {
  set_time_limit(2m)
  tab = open_tall_tab()
  for (low, high) in [(-3, 3), (4, 5), (4, 4)] {
    set_band(tab, low, high)
    drag_thumb(tab, low, -10, -2.0)
    expect thumbs(tab) == "-10 {high}"
    drag_thumb(tab, -10, low, -2.0)
    drag_thumb(tab, high, 15, 2.0)
    expect thumbs(tab) == "{low} 15"
  }
}

fn open_phone() -> BrowserTab { open_screen(390, is_touch: true) }

// The finger is on Plover's lane.
fn slide_finger(tab: BrowserTab, from: F64, to: F64) {
  tab.finger_down(css(".brush"), from, 130.0)
  tab.finger_move(css(".brush"), to, 130.0)
  tab.finger_up()
}

test "a tap that slips a little opens its model, and leaves the brush alone" {
  tab = open_phone()
  slide_finger(tab, 100.0, 106.0)
  expect summary(tab) == "7 of 17 models, −3 to +3"
  expect tab.texts(css("dialog h2")) == ["Plover"]
}

// Phones allow a tap some 8 to 10 pixels.
test "a finger taps if it slips under 10 pixels either way, and otherwise drags" {
  set_time_limit(2m)
  tab = open_phone()

  // These are outside the band, on its edge, and inside it.
  from = each(30.0, 66.0, 78.0)
  for slip in [-9.0, -5.0, 0.0, 5.0, 9.0] {
    slide_finger(tab, from, from + slip)
    expect summary(tab) == "7 of 17 models, −3 to +3"
    expect tab.texts(css("dialog h2")) == ["Plover"]
    tab.tap("Close")
  }

  slide_finger(tab, from, from - 11.0)
  expect summary(tab) != "7 of 17 models, −3 to +3" and tab.count(css("dialog")) == 0
}

test "a finger that scrolls the page over the lanes leaves the brush alone" {
  tab = open_phone()
  tab.finger_down(css(".brush"), 30.0, 130.0)
  tab.finger_move(css(".brush"), 50.0, 30.0)
  tab.finger_up()
  expect summary(tab) == "7 of 17 models, −3 to +3" and tab.count(css("dialog")) == 0
}
