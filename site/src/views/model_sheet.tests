import test_tabs { BrowserTab, css, open_tab }
import ../driving/reading { rows, style }
import ../driving/screens { open_screen, open_tall_tab, tall_height, usual_height }

with test_tabs

fn facts(tab: BrowserTab) -> List<Text> { tab.texts(css(".facts dd")) }

test "a model's sheet has its content and duty, whatever the charts are filtered by" {
  tab = open_tab("/")
  tab.click(css(".label", text: "China"))
  tab.click("Avocet Hybrid")
  expect facts(tab) == [
    "+0.66",
    "points from 75%",
    "75.66%",
    "€18,907 of €24,986",
    "€2,748,900",
    "1,100 cars at €2,499",
  ]
  expect tab.is_visible("Duty avoided a month")
  tab.click("Close")
  tab.click("Plover")
  expect facts(tab)[0] == "−2.74" and tab.is_visible("Duty owed a month")
}

test "the parts that count as foreign are listed by weight, and the rest are added up" {
  tab = open_tab("/")
  tab.click("Avocet Hybrid")
  expect tab.texts(css(".weight")) == ["3.10%", "2.81%", "2.80%", "2.60%", "2.53%", "10.49%"]
  expect tab.has_text(css(".foreign-parts li:first-child"), "Morava Harness · Undeclared")
  expect tab.is_visible("6 smaller parts")
}

test "the tree gives each assembly's share and each part's origin" {
  tab = open_tall_tab()
  tab.click("Avocet Hybrid")
  assemblies =
    rows(tab, [".tree strong", ".tree .verdict", ".tree .share", ".tree .assembly .cost"])
  expect assemblies[..3] == [
    "Body Qualifies 100.00% €3,921",
    "Chassis Fails 57.14% €3,542",
    "Suspension Qualifies 60.36% €1,197",
  ]
  expect style(tab, ".tree [aria-level='1'][aria-posinset='2'] .fill") == "width: 57.14%;"
  tab.click(css(".tree strong", text: "Suspension"))
  expect rows(tab, [".part .how", ".part .cost"])[..3]
    == ["Declared €723", "Rolled up €474", "Imported €699"]
}

test "a sheet that's opened from a supplier's impact marks what would fail" {
  tab = open_tall_tab()
  tab.click("Vistula Cells")
  tab.click("Open Avocet Hybrid")
  expect facts(tab)[0] == "+0.66" and facts(tab)[6] == "−7.11"
  expect tab.texts(css(".turn")) == ["Would fail at 39.07%"]
}

test "an assembly's meter shows its present share, though a picked supplier would sink it" {
  tab = open_tall_tab()
  tab.click("Vistula Cells")
  tab.click("Open Plover Electric")
  battery = ".tree .assembly:has(.turn)"
  expect rows(tab, ["{battery} strong", "{battery} .share", "{battery} .turn"])
    == ["Battery 60.46% Would fail at 38.46%"]
  expect style(tab, "{battery} .fill") == "width: 60.46%;"
}

test "a click on a lane opens its model, and a drag doesn't" {
  tab = open_tab("/")
  lane_height = tab.bounding_box(css(".brush")).height / 17.0
  tab.point_at(css(".brush"), 20.0, 2.5 * lane_height)
  tab.pointer_down()
  tab.point_at(css(".brush"), 80.0, 2.5 * lane_height)
  tab.pointer_up()
  expect tab.count(css("dialog")) == 0
  tab.pointer_down()
  tab.pointer_up()
  expect tab.texts(css("dialog h2")) == ["Merlin"]
  tab.press("escape")
  expect tab.count(css("dialog")) == 0
}

test "a click on the first or the last lane opens its model, though neither is brushed" {
  tab = open_tab("/")
  (lane, name) = each((0.5, "Avocet Electric"), (16.5, "Wren Electric"))
  tab.point_at(css(".brush"), 20.0, lane * tab.bounding_box(css(".brush")).height / 17.0)
  tab.pointer_down()
  tab.pointer_up()
  expect tab.texts(css("dialog h2")) == [name]
}

test "a part's supplier and an assembly's warning aren't cut off on a phone" {
  tab = open_screen(390, height: tall_height)
  tab.click("Vistula Cells")
  tab.click("Open Avocet Hybrid")
  expect tab.texts(css(".turn")) == ["Would fail at 39.07%"]
  expect not tab.overflows_horizontally(css(".tree .what"))
}

test "the tree's rows grow to hold their words, and the keys still reach the last of them" {
  tab = open_screen(360)
  tab.click("Avocet Hybrid")
  tab.press_in(css("[role=tree]"), "end")
  (tree, lines) = (tab.bounding_box(css(".tree")), tab.bounding_boxes(css(".tree .branch")))
  for at in 1..lines.size { expect not lines[at].overlaps(lines[at - 1]) }
  last = tab.bounding_box(css(".tree strong", text: "Electric drive"))
  expect tree.y <= last.y and last.y + last.height <= tree.y + tree.height
}

test "a part's row says what it's billed in, without a pointer to hover over it" {
  tab = open_tab("/")
  tab.click("Plover")
  expect tab.has_text(css(".tree .part", showing: "Steering rack"), "90,614 JPY")
}

fn is_close_at_top_right(tab: BrowserTab) -> Bool {
  (close, top) = (tab.bounding_box("Close"), tab.bounding_box(css("dialog .top")))
  words = tab.bounding_boxes(css("dialog .top > :not(button)"))
  (close.y - top.y).abs() < 4.0
    and (close.x + close.width - (top.x + top.width)).abs() < 4.0
    and not words.any(it => it.overlaps(close))
}

test "the close button is at the top right on a phone" {
  tab = open_screen(390)
  tab.click("Avocet Hybrid")
  expect is_close_at_top_right(tab)
}

// A touch screen has a larger button, and a what-if makes the heading longer.
test "the close button is at the top right and clear of the heading, at any width" {
  set_time_limit(2m)
  tab = open_screen(1280, is_touch: each(false, true))
  for currency in ["Yen", "Won", "Pound", "Dollar"] { tab.type("Move the {currency}", "-10") }
  tab.click("Curlew Electric")

  var misplaced = List<Int>()
  for width in 320..=1440 by 70 {
    tab.resize(width, usual_height)
    if not is_close_at_top_right(tab) { misplaced.push(width) }
  }

  expect misplaced == []
}
