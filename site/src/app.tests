// The figures in the views' tests were worked out apart from this code. reference/ has such a
// calculation, and comparisons/ checks the page against it in these states and in many others.
import test_tabs { css, open_tab }
import ./driving/reading { headline_figures, offer_tick, plan_offers }
import ./driving/screens { open_screen, open_tall_tab, tall_height }
import ./driving/sheet { open_every_branch, open_sheet }

with test_tabs

test "the page opens on the latest month, with the least margin first" {
  tab = open_tab("/")
  expect tab.texts(css(".figures dt + dd"))[..3] == ["11 of 17", "6", "€15.2m"]
  expect tab.texts(css(".lane .name"))[4..8] == ["Curlew", "Plover", "Heron Van", "Plover Hybrid"]
  expect tab.texts(css(".lane .margin")).join(" ")
    == "−10.93 −10.58 −9.24 −8.85 −5.41 −2.74 +0.04 +0.15 +0.30 +0.66 +1.20 +1.53 +4.93 +7.08 +7.36 +9.55 +9.83"
  expect tab.count(css(".lane.failing")) == 6 and tab.count(css(".lane.on_edge")) == 6
}

test "each dot is drawn at its margin, on a stem from the threshold" {
  tab = open_tab("/")
  expect tab.attribute(css(".lane:first-child .dot"), "style") == "left: 22.675%;"
  expect tab.attribute(css(".lane:last-child .dot"), "style") == "left: 74.575%;"
  expect tab.attribute(css(".lane:first-child .stem"), "style") == "left: 22.675%; right: 50%;"
  expect tab.attribute(css(".lane:last-child .stem"), "style") == "left: 50%; right: 25.425%;"
}

test "another month has its own rates and declarations" {
  tab = open_tab("/")
  tab.type("Month", "5")
  expect tab.is_visible("June 2025")
  expect tab.texts(css(".figures dt + dd"))[..3] == ["14 of 17", "1", "€5.3m"]
  expect tab.texts(css(".lane .name"))[..2] == ["Merlin", "Dunlin Electric"]
  expect tab.texts(css(".lane .margin"))[..4] == ["−3.35", "−2.17", "−0.93", "+0.26"]
}

test "the page fits a phone, a tablet and a laptop" {
  tab = open_screen(each(390, 900, 1280))
  tab.click("Vistula Cells")
  expect not tab.overflows_horizontally(css("html"))
  expect not tab.overflows_horizontally(css(".scroller"))
  tab.click("Open Avocet Hybrid")
  expect not tab.overflows_horizontally(css("dialog"))
}

// A table's headings are left out, since on a phone they're squeezed out of sight on purpose.
const text_holders = "td, dt, dd, li, p, h1, h2, h3, button, label, span, [role=treeitem]"

test "no text is cut off, at any width" {
  set_time_limit(3m)
  tab = open_tall_tab()
  tab.click("All")
  tab.click(css(".ending .all"))
  if each(false, true) {
    tab.type("Cushion", "5")
    tab.click("Find the cheapest plan")
  }

  tab.click("Avocet Hybrid")
  open_every_branch(tab)

  var too_narrow = List<Int>()
  for width in 360..=1440 by 30 {
    tab.resize(width, tall_height)
    if tab.overflows_horizontally(css(text_holders)) { too_narrow.push(width) }
  }

  expect too_narrow == []
}

test "a plan can be made, applied and cleared by touch, on a small phone" {
  set_time_limit(2m)

  // A small phone is short too, which leaves less room around the what-if's banner.
  tab = open_screen(each(320, 390), height: 700, is_touch: true)
  tab.tap("Find the cheapest plan")
  tab.tap("Offers for the Plover")
  tab.tap(offer_tick(1))
  expect plan_offers(tab).has("Plover 8")
  expect not tab.overflows_horizontally(css("dialog, .offers, .offers td"))
  tab.tap("Close")
  expect not tab.overflows_horizontally(css("html, .plan, .planned, .planned td"))
  expect headline_figures(tab)[0] == "16 of 17"
  tab.tap("Apply the plan")
  expect headline_figures(tab)[0] == "11 of 17"
  tab.tap("Clear the plan")
  expect plan_offers(tab) == []
}

// A timeline's slider shows each column's figure, and the terms explain an assembly's share.
const told_elsewhere = ".month, .impact .assembly"

test "every tooltip is on something that the keyboard can reach" {
  tab = open_tab("/")
  tab.click(each("Vistula Cells", "Kitano Precision"))
  open_sheet(tab, "Plover")
  expect tab.count(css("[data-tip]")) > 0
  expect tab.count(css("[data-tip]:not(button, [tabindex='0'], {told_elsewhere})")) == 0
}

test "no run of clicks and keys makes the page panic" {
  set_time_limit(2m)
  open_tab("/").run_random_steps(80)
}
