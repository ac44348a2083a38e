import test_tabs { BoundingBox, BrowserTab, css, open_tab }
import ./views/reading { offer_tick }

with test_tabs

// In pixels, what the browser's default margins leave of A4.
const upright = (717, 1046)
const sideways = (1046, 717)

fn put_on(tab: BrowserTab, paper: (Int, Int)) {
  tab.resize(paper.0, paper.1)
  tab.set_printing(true)
}

fn is_under(cell: BoundingBox, heading: BoundingBox) -> Bool {
  (cell.x - heading.x).abs() < 1.0 and (cell.width - heading.width).abs() < 1.0
}

// The headings that a table's first row has this figure under.
fn headings_of(tab: BrowserTab, table: Str, figure: Str) -> List<Text> {
  cell = tab.bounding_box(css("{table} tbody tr:first-child td", text: figure))
  boxes = tab.bounding_boxes(css("{table} th"))
  var found = List<Text>()
  for at, heading in tab.texts(css("{table} th")) {
    if is_under(cell, boxes[at]) { found.push(heading) }
  }

  found
}

fn open_with_offer() -> BrowserTab {
  tab = open_tab("/")
  tab.click("Avocet Electric")
  tab.click(offer_tick(6))
  tab
}

test "a printed plan has its figures under their headings" {
  tab = open_with_offer()
  tab.click("Close")
  put_on(tab, each(upright, sideways))
  expect headings_of(tab, ".orders", "€3,134,988") == ["Orders"]
  expect headings_of(tab, ".orders", "€3,882,200") == ["Duty at stake"]
  expect headings_of(tab, ".planned", "€3,117,109") == ["Net saving"]
}

test "a printed sheet has its offers' figures under their headings" {
  tab = open_with_offer()
  put_on(tab, upright)
  expect headings_of(tab, ".offers", "+45%") == ["Premium"]
  expect headings_of(tab, ".offers", "+8.66") == ["Margin if clicked"]
  expect headings_of(tab, ".offers", "−€345,762") == ["Change in net saving"]
}

test "a printout has all 27 suppliers" {
  tab = open_with_offer()
  tab.click("Close")
  put_on(tab, each(upright, sideways))
  rows = tab.bounding_boxes(css(".by-supplier tr:has(.label)"))
  expect rows.size == 27
  expect rows[26].y + rows[26].height <= tab.bounding_box(css(".together")).y + 1.0
}

test "a printout says that it supposes the plan, and that covers nothing" {
  tab = open_with_offer()
  tab.click("Close")
  put_on(tab, each(upright, sideways))
  expect tab.texts(css(".what-if p")) == ["Every figure supposes the sourcing plan"]
  banner = tab.bounding_box(css(".what-if"))
  expect not tab.bounding_boxes(css(".masthead, .key, .panel")).any(it => it.overlaps(banner))
}
