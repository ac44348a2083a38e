import test_tabs { BrowserTab, css, open_tab, role, wait }
import ../driving/reading { style, supplier_rows }
import ../driving/screens { usual_height }
import ../wording { short_euros }

with test_tabs

fn stakes(tab: BrowserTab, name: Str) -> List<Text> {
  tab.texts(css("tr:has([aria-label='Include {name}']) .stake"))
}

fn together(tab: BrowserTab) -> List<Text> { tab.texts(css(".together span + span")) }

test "suppliers are listed by brushed stake, then fleet stake, then spend" {
  tab = open_tab("/")
  expect supplier_rows(tab).size == 27
  expect tab.texts(css(".by-supplier th")) == ["Supplier", "Spend", "Brushed stake", "Fleet stake"]
  expect supplier_rows(tab)[..4] == [
    "Sázava Gears €9.7m €19.4m €30.6m",
    "Lindauer Electronic €13.0m €19.4m €27.1m",
    "Penrose Chassis €10.5m €19.4m €22.2m",
    "Odra Seating €10.3m €19.4m €22.2m",
  ]
  expect style(tab, ".by-supplier tbody tr:nth-child(2) .declared") == "width: 38.5%;"
  tab.click("All")
  expect tab.texts(css("td:nth-child(3) .stake"))[..3] == ["€30.6m", "€27.1m", "€26.3m"]
}

test "duty that hangs on cars outside the brush is in the fleet's stake" {
  tab = open_tab("/")
  tab.type("Month", "11")
  expect tab.texts(css(".by-supplier .label"))[..3]
    == ["Warta Castings", "Rheinfeld Engines", "Odra Seating"]
  expect tab.texts(css(".stake"))[..6] == ["€1.8m", "€27.9m", "€1.8m", "€20.3m", "€1.8m", "€10.8m"]
  expect together(tab) == ["€1.8m brushed", "€47.8m fleet"]
  expect stakes(tab, "Vistula Cells") == ["€0", "€13.0m"]
  tab.click("Vistula Cells")
  expect tab.texts(css(".impact .total strong")) == ["€12,983,850"]
}

test "a filter changes neither stake, and the brush only its own" {
  tab = open_tab("/")
  expect stakes(tab, "Vistula Cells") == ["€7.1m", "€14.8m"]
  tab.click(css(".by-component .label", text: "Battery"))
  expect stakes(tab, "Vistula Cells") == ["€7.1m", "€14.8m"]
  tab.click("All")
  expect stakes(tab, "Vistula Cells") == ["€14.8m", "€14.8m"]
}

test "each declared supplier's fleet stake is what a click on it shows" {
  set_time_limit(2m)
  tab = open_tab("/")
  tab.click(each("Nearest", "Failing"))
  declared = tab.texts(css(".by-supplier tr:has(td:nth-child(3) .stake span) .label"))
  expect declared.size == 18
  for name in declared {
    tab.click(css(".by-supplier .label", text: name))
    digits = tab.texts(css(".impact .total strong"))[0].replace("€", "").replace(",", "")
    expect stakes(tab, name)[1] == short_euros(digits.to_int() else panic("it's a sum"))
  }
}

// A click sorts upward, and a second one downward.
test "the rows can be sorted on either stake" {
  tab = open_tab("/")
  fleet_stakes = css("td:nth-child(4) .stake")
  tab.click("Fleet stake")
  expect tab.texts(fleet_stakes)[24..] == ["€26.3m", "€27.1m", "€30.6m"]
  tab.click("Fleet stake")
  expect tab.texts(fleet_stakes)[..5] == ["€30.6m", "€27.1m", "€26.3m", "€26.3m", "€23.3m"]
  tab.click("Brushed stake")
  expect tab.texts(css("td:nth-child(3) .stake"))[20..23] == ["€15.6m", "€16.4m", "€19.4m"]
}

test "both stakes and their headings are in view, on a phone or any wider screen" {
  set_time_limit(2m)
  tab = open_tab("/")
  tab.click("Lindauer Electronic")

  // The wider ones are where the panel is at its narrowest in each layout.
  for width in [320, 360, 390, 449, 833, 1217] {
    tab.resize(width, usual_height)
    expect stakes(tab, "Sázava Gears") == ["€19.4m", "€30.6m"]
    expect tab.is_visible("Brushed stake") and tab.is_visible("Fleet stake")
    expect not tab.overflows_horizontally(css(".scroller, .scroller :is(td, th span), .together"))
  }
}

test "the stake of all the suppliers together counts each car once" {
  tab = open_tab("/")
  expect together(tab) == ["€19.4m brushed", "€38.3m fleet"]
  tab.click("All")
  expect together(tab) == ["€38.3m brushed", "€38.3m fleet"]
  tab.type("Find a supplier", "narew")
  expect together(tab) == ["€7.7m brushed", "€7.7m fleet"]
}

test "a supplier with nothing at stake says why, once" {
  tab = open_tab("/")
  for row in [
    "Dalby Safety €4.3m €0 €0",
    "Morava Harness €8.9m Expired",
    "Calder Tyres €4.3m Not filed",
    "Kitano Precision €26.3m Abroad",
  ] {
    expect supplier_rows(tab).has(row)
  }
}

test "a declaration that's still to come doesn't count yet" {
  tab = open_tab("/")
  (month, name, status) =
    each(("14", "Odra Seating", "Expired"), ("3", "Kalix Cathode", "Not filed"))
  tab.type("Month", month)
  tab.click("All")
  expect stakes(tab, name) == ["", status]
}

test "a filter narrows a supplier's spend, but its stake is still that of whole cars" {
  tab = open_tab("/")
  tab.click(css(".label", text: "China"))
  expect supplier_rows(tab) == [
    "Lindauer Electronic €2.9m €19.4m €27.1m",
    "Odra Seating €2.6m €19.4m €22.2m",
    "Jinshi Magnets €6.0m Abroad",
    "Lanhai Materials €3.2m Abroad",
  ]
}

test "a supplier can be found without typing its accents" {
  tab = open_tab("/")
  tab.type("Find a supplier", "sazava")
  expect supplier_rows(tab) == ["Sázava Gears €9.7m €19.4m €30.6m"]
}

test "a click picks one supplier, and a tick adds another" {
  tab = open_tab("/")
  picked = css(".by-supplier [aria-pressed=true]")
  tab.click("Odra Seating")
  tab.click("Saale Steel")
  expect tab.texts(picked) == ["Saale Steel"]
  tab.click("Include Odra Seating")
  expect tab.texts(picked) == ["Odra Seating", "Saale Steel"]
  tab.click("Include Saale Steel")
  tab.click("Odra Seating")
  expect tab.count(picked) == 0
}

test "the keyboard and the pointer can each read how a supplier's bar is split" {
  tab = open_tab("/")
  if each(false, true) {
    tab.press_in("Include Odra Seating", "tab")
  } else {
    tab.point_at(css(".by-supplier tbody tr:nth-child(4)"), 170.0, 10.0)
  }

  wait(1s)
  expect tab.texts(role(:tooltip)) == ["Rolled up €2.6m · Declared €7.7m"]
}

test "a supplier can be clicked through the tooltip of the one above" {
  tab = open_tab("/")
  tab.hover("Odra Seating")
  wait(1s)
  expect tab.bounding_box(role(:tooltip)).overlaps(tab.bounding_box("Harzer Brakes"))
  tab.point_at("Harzer Brakes", 40.0, 12.0)
  tab.pointer_down()
  tab.pointer_up()
  expect tab.is_visible("Without Harzer Brakes")
}
