import test_tabs { BrowserTab, css, open_tab, role, wait }
import ./reading { rows, style }

with test_tabs

fn listed(tab: BrowserTab) -> List<Text> {
  rows(tab, [".by-supplier .label", ".by-supplier .total", ".by-supplier .stake"])
}

test "suppliers are listed by the duty at stake on the brushed models" {
  tab = open_tab("/")
  expect listed(tab).size == 27
  expect listed(tab)[..2] == ["Lindauer Electronic €13.0m €19.4m", "Penrose Chassis €10.5m €19.4m"]
  expect style(tab, ".by-supplier tbody tr:first-child .declared") == "width: 38.5%;"
  tab.click("All")
  expect tab.texts(css(".stake"))[..3] == ["€30.6m", "€27.1m", "€26.3m"]
}

test "the stake of all the suppliers together counts each car once" {
  tab = open_tab("/")
  expect tab.texts(css(".together strong")) == ["€19.4m"]
  tab.click("All")
  expect tab.texts(css(".together strong")) == ["€38.3m"]
  tab.type("Find a supplier", "narew")
  expect tab.texts(css(".together strong")) == ["€7.7m"]
}

test "a supplier with nothing at stake says why" {
  tab = open_tab("/")
  for row in [
    "Dalby Safety €4.3m €0",
    "Morava Harness €8.9m Expired",
    "Calder Tyres €4.3m Not filed",
    "Kitano Precision €26.3m Abroad",
  ] {
    expect listed(tab).has(row)
  }
}

test "a declaration that's still to come doesn't count yet" {
  tab = open_tab("/")
  (month, name, status) =
    each(("14", "Odra Seating", "Expired"), ("3", "Kalix Cathode", "Not filed"))
  tab.type("Month", month)
  tab.click("All")
  tab.type("Find a supplier", name)
  expect tab.texts(css(".stake")) == [status]
}

test "a filter narrows a supplier's spend, but its stake is still that of whole cars" {
  tab = open_tab("/")
  tab.click(css(".label", text: "China"))
  expect listed(tab) == [
    "Lindauer Electronic €2.9m €19.4m",
    "Odra Seating €2.6m €19.4m",
    "Jinshi Magnets €6.0m Abroad",
    "Lanhai Materials €3.2m Abroad",
  ]
}

test "a supplier can be found without typing its accents" {
  tab = open_tab("/")
  tab.type("Find a supplier", "sazava")
  expect listed(tab) == ["Sázava Gears €9.7m €19.4m"]
}

test "a click picks one supplier, and a tick adds another" {
  tab = open_tab("/")
  picked = css(".by-supplier [aria-pressed=true]")
  tab.click("Odra Seating")
  tab.click("Saale Steel")
  expect tab.texts(picked) == ["Saale Steel"]
  tab.click("Include Odra Seating")
  expect tab.texts(picked) == ["Odra Seating", "Saale Steel"]
  tab.click("Include Saale Steel")
  tab.click("Odra Seating")
  expect tab.count(picked) == 0
}

test "the keyboard and the pointer can each read how a supplier's bar is split" {
  tab = open_tab("/")
  if each(false, true) {
    tab.press_in("Include Odra Seating", "tab")
  } else {
    tab.point_at(css(".by-supplier tbody tr:nth-child(3)"), 170.0, 10.0)
  }

  wait(1s)
  expect tab.texts(role(:tooltip)) == ["Rolled up €2.6m · Declared €7.7m"]
}

test "a supplier can be clicked through the tooltip of the one above" {
  tab = open_tab("/")
  tab.hover("Odra Seating")
  wait(1s)
  expect tab.bounding_box(role(:tooltip)).overlaps(tab.bounding_box("Sázava Gears"))
  tab.point_at("Sázava Gears", 40.0, 12.0)
  tab.pointer_down()
  tab.pointer_up()
  expect tab.is_visible("Without Sázava Gears")
}
