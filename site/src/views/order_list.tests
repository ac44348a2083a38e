import test_tabs { BrowserTab, css, open_tab }
import ../driving/reading { order_rows }
import ../driving/screens { usual_height }
import ../driving/sheet { click_offers }

with test_tabs

fn all_offers_line(sums: Str) -> Text { "All offers Each car's duty is counted once. {sums}" }

const gears = "1. Gear set from Sázava Gears Declaration valid through Dec 2026 Ending"
const racks = "2. Steering rack from Penrose Chassis Declaration valid through Jul 2027"
const arms = "8. Subframes and arms from Lanhai Materials Outside the region"

test "there's a list only while the plan has an offer" {
  tab = open_tab("/")
  expect not tab.is_visible(css(".order-list"))
  click_offers(tab, "Avocet Electric", [6])
  expect tab.is_visible(css(".order-list"))
    and order_rows(tab) == [
      "6. Anode from Kalix Cathode Declaration valid through Apr 2027 Avocet Electric (at stake) €3,134,988 €3,882,200",
      all_offers_line("€3,134,988 €3,882,200"),
    ]
  tab.click("Clear the plan")
  expect not tab.is_visible(css(".order-list"))
}

test "a row has each model that takes the offer, with a sign on those at stake" {
  set_time_limit(2m)
  tab = open_tab("/")
  click_offers(tab, "Heron Van", [8])
  click_offers(tab, "Curlew", [1])
  click_offers(tab, "Plover", [1, 8])
  expect order_rows(tab) == [
    "{gears} Plover (at stake) Curlew (at stake) €3,445,445 €6,100,300",
    "{arms} Plover Heron Van €2,545,453 €0",
    all_offers_line("€5,990,898 €6,100,300"),
  ]
  expect tab.texts(css(".takers li:has(svg)")) == ["Plover", "Curlew"]
}

test "a stake depends on the model's other offers, and on the what-ifs" {
  set_time_limit(2m)
  tab = open_tab("/")
  click_offers(tab, "Heron Van", [2, 8])
  expect order_rows(tab)[..2]
    == ["{racks} Heron Van (at stake) €2,352,841 €4,958,200", "{arms} Heron Van €1,384,047 €0"]
  click_offers(tab, "Heron Van", [8])
  expect order_rows(tab)[0] == "{racks} Heron Van €2,352,841 €0"
  tab.type("Move the Yen", "5")
  expect order_rows(tab)[0] == "{racks} Heron Van (at stake) €2,352,841 €5,038,800"
}

test "nothing is at stake when either of two offers is enough" {
  set_time_limit(2m)
  tab = open_tab("/")
  click_offers(tab, "Plover", [2])
  expect order_rows(tab)[0] == "{racks} Plover (at stake) €1,974,676 €4,327,200"
  click_offers(tab, "Plover", [1])
  expect order_rows(tab) == [
    "{gears} Plover €2,349,175 €0",
    "{racks} Plover €1,974,676 €0",
    all_offers_line("€4,323,851 €0"),
  ]
}

test "a car that needs two offers is marked under both, and counted once in all" {
  tab = open_tab("/")
  click_offers(tab, "Merlin", [2, 4])
  expect order_rows(tab).map(row => row.contains("Merlin (at stake)")) == [true, true, false]
  tab.click("Offers for the Merlin")
  expect tab.texts(css(".facts dt"))[2] == "Duty avoided a month"
  duty = tab.texts(css(".facts dt + dd"))[2]
  expect tab.texts(css(".orders tbody td:last-child")) == [duty, duty, duty]
}

fn open_with_september_plan() -> BrowserTab {
  tab = open_tab("/")
  tab.type("Month", "20")
  tab.click("Find the cheapest plan")
  tab
}

const leaning: List<Text> = [
  "Dunlin Electric", "Plover", "Curlew", "Merlin", "Merlin Electric", "Heron Electric",
]

test "the list is the same whatever the switch, the brush, the filters and the picked suppliers" {
  set_time_limit(2m)
  tab = open_with_september_plan()
  listed = order_rows(tab)
  marked = leaning.map(name => "{name} (at stake)").join(" ")
  expect listed[0]
    == "3. Steering rack from Morava Harness Declaration valid through Sep 2026 Ending {marked} €4,359,427 €12,785,450"
  expect listed[1].starts_with(arms) and listed[1].ends_with(" €11,877,109 €0")
  expect tab.count(css(".orders tr:nth-child(2) li")) == 15 and not listed[1].contains("at stake")
  expect listed[2..] == [all_offers_line("€16,236,536 €12,785,450")]

  targets: List<Text> = [
    "Apply the plan",
    css(".by-supplier .label", text: "Morava Harness"),
    "Failing",
    css(".by-country .label", text: "Japan"),
    "Apply the plan",
  ]
  for target in targets {
    tab.click(target)
    expect order_rows(tab) == listed
  }
}

test "an offer whose declaration has expired isn't ending, and keeps no car qualifying" {
  set_time_limit(2m)
  tab = open_with_september_plan()
  tab.reload()
  listed = order_rows(tab)
  expect listed[0]
    == "3. Steering rack from Morava Harness Declaration expired after Sep 2026 {leaning.join(" ")} €4,327,261 €0"
  expect listed[1].starts_with(arms) and listed[1].ends_with(" €12,226,174 €0")
  expect listed[2..] == [all_offers_line("€16,553,435 €0")]
}

test "the list fits a phone or a tablet, and sits above the models' rows" {
  set_time_limit(2m)
  tab = open_with_september_plan()
  widths: List<Size> = [320, 390, 680, 780]
  for width in widths {
    tab.resize(width, usual_height)
    expect not tab.overflows_horizontally(css("html, .plan, .orders, .orders td, .takers li"))
    expect tab.bounding_box(css(".orders")).y < tab.bounding_box(css(".planned")).y
  }
}
