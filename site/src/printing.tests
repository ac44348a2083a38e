import test_tabs { BoundingBox, BrowserTab, css, open_tab, wait }
import ./driving/reading { offer_tick }
import ./driving/screens { open_tall_tab }
import ./driving/sheet { open_every_branch, open_sheet }

with test_tabs

// In pixels, what the browser's default margins leave of A4.
const upright = (717, 1046)
const sideways = (1046, 717)

// The last two are Letter.
const papers = [upright, sideways, (739, 979), (979, 739)]

fn put_on(tab: BrowserTab, paper: (Int, Int)) {
  tab.resize(paper.0, paper.1)
  tab.set_printing(true)
}

fn is_under(cell: BoundingBox, heading: BoundingBox) -> Bool {
  (cell.x - heading.x).abs() < 1.0 and (cell.width - heading.width).abs() < 1.0
}

// The headings that a table's first row has this figure under.
fn headings_of(tab: BrowserTab, table: Str, figure: Str) -> List<Text> {
  cell = tab.bounding_box(css("{table} tbody tr:first-child td", text: figure))
  boxes = tab.bounding_boxes(css("{table} th"))
  var found = List<Text>()
  for at, heading in tab.texts(css("{table} th")) {
    if is_under(cell, boxes[at]) { found.push(heading) }
  }

  found
}

fn open_with_offer() -> BrowserTab {
  tab = open_tab("/")
  tab.click("Avocet Electric")
  tab.click(offer_tick(6))
  tab
}

test "a printed plan has its figures under their headings" {
  tab = open_with_offer()
  tab.click("Close")
  put_on(tab, each(upright, sideways))
  expect headings_of(tab, ".orders", "€3,134,988") == ["Orders"]
  expect headings_of(tab, ".orders", "€3,882,200") == ["Duty at stake"]
  expect headings_of(tab, ".planned", "€3,117,109") == ["Net saving"]
}

test "a printed sheet has its offers' figures under their headings" {
  tab = open_with_offer()
  put_on(tab, upright)
  expect headings_of(tab, ".offers", "+45%") == ["Premium"]
  expect headings_of(tab, ".offers", "+8.66") == ["Margin if clicked"]
  expect headings_of(tab, ".offers", "−€345,762") == ["Change in net saving"]
}

test "a printout has all 27 suppliers" {
  tab = open_with_offer()
  tab.click("Close")
  put_on(tab, each(upright, sideways))
  rows = tab.bounding_boxes(css(".by-supplier tr:has(.label)"))
  expect rows.size == 27
  expect rows[26].y + rows[26].height <= tab.bounding_box(css(".together")).y + 1.0
}

test "a printout says that it supposes the plan, and that covers nothing" {
  tab = open_with_offer()
  tab.click("Close")
  put_on(tab, each(upright, sideways))
  expect tab.texts(css(".what-if p")) == ["Every figure supposes the sourcing plan"]
  banner = tab.bounding_box(css(".what-if"))
  expect not tab.bounding_boxes(css(".masthead, .key, .panel")).any(it => it.overlaps(banner))
}

// A point's leeway allows for rounding.
fn shrunk(box: BoundingBox) -> BoundingBox {
  BoundingBox { x: box.x + 1.0, y: box.y + 1.0, width: box.width - 2.0, height: box.height - 2.0 }
}

fn holds(outer: BoundingBox, inner: BoundingBox) -> Bool {
  (outer.x <= inner.x and inner.x + inner.width <= outer.x + outer.width)
    and (outer.y <= inner.y and inner.y + inner.height <= outer.y + outer.height)
}

// Between them, these hold all that's written, and none is inside another.
const lines = ":is(h1, h2, h3, p, dt, dd, th, td, li, .bar-row, .watchlist .entry, [role=treeitem]):not(:is(td, li) *)"

// A line that a scrolling box has cut off shows up here as lying over what follows, or outside.
fn expect_readable(tab: BrowserTab, part: Str) {
  whole = tab.bounding_box(css(part))
  boxes = tab.bounding_boxes(css("{part} {lines}")).map(box => shrunk(box))
  expect boxes.filter(box => not holds(whole, box)) == []
  for at, box in boxes {
    expect boxes[..at].filter(other => other.overlaps(box)) == []
  }

  expect not tab.overflows_horizontally(css("html, {part}, {part} :is(td, th, li, p, dd, span)"))

  // Every cell of every table is in a column that has a heading.
  headings = tab.bounding_boxes(css("{part} th"))
  for cell in tab.bounding_boxes(css("{part} td")) {
    expect headings.any(heading => is_under(cell, heading))
  }
}

// These have the most rows and the longest figures.
fn open_with_large_plan() -> BrowserTab {
  tab = open_tall_tab()
  tab.type("Threshold", "85")
  tab.type("Cushion", "5")
  tab.click("Find the cheapest plan")
  tab.type("Threshold", "78")
  for currency in ["Złoty", "Koruna", "Krona", "Pound", "Yuan", "Yen", "Won", "Dollar"] {
    tab.type("Move the {currency}", "1")
  }

  tab.click("All")
  tab
}

const picks: List<List<Text>> = [
  [],
  ["Kitano Precision"],
  [
    "Vistula Cells", "Saale Steel", "Sázava Gears", "Kalix Cathode", "Odra Seating",
    "Penrose Chassis", "Harzer Brakes", "Isar Thermal",
  ],
]

test "on any paper, nothing on the page is covered, cut off or out of its column" {
  set_time_limit(3m)
  tab = open_with_large_plan()
  for supplier in picks[each(0..picks.size)] { tab.click("Include {supplier}") }
  tab.hover(css(".by-country .bar-row:first-child"))
  wait(1s)
  expect tab.is_visible(css(".tip"))
  tab.set_printing(true)
  expect not tab.is_visible(css(".tip"))

  for paper in papers {
    put_on(tab, paper)
    expect_readable(tab, ".app")
    for panel in tab.bounding_boxes(css(".panel")) {
      expect tab.bounding_boxes(css(".panel")).count(other => other.overlaps(shrunk(panel))) == 1
    }
  }
}

test "on any paper, nothing on a sheet is covered, cut off or out of its column" {
  set_time_limit(3m)
  tab = open_with_large_plan()
  tab.click("Include Vistula Cells")
  open_sheet(tab, each("Avocet Hybrid", "Merlin Electric"))
  open_every_branch(tab)
  branches = tab.texts(css("[role=treeitem]"))
  for paper in papers {
    put_on(tab, paper)
    expect_readable(tab, "dialog")
    expect not tab.is_visible(css(".masthead, .applied, .what-if, main"))
    expect tab.texts(css("[role=treeitem]")) == branches
  }
}
