import test_tabs { BrowserTab, css, open_tab }
import ../driving/reading { headline_figures, margins, rows, style }
import ../driving/screens { open_screen, usual_height }

with test_tabs

fn listed(tab: BrowserTab) -> List<Text> {
  rows(tab, [".rates td strong", ".rates .rise", ".rates .points", ".rates .tipping"])
}

test "each currency has its move, its effect on the brushed models and the first that it would sink" {
  tab = open_tab("/")
  expect listed(tab)[..2]
    == ["PLN −9.5% −0.39 Heron Van at −2%", "CZK −0.9% +0.01 Heron Van at +13%"]
  expect listed(tab)[3..5] == [
    "GBP +1.4% 0.00 Merlin Electric, Avocet Hybrid and Dunlin Hybrid at −2%",
    "CNY +11.5% +0.01 Merlin Electric and Curlew Electric at +5%",
  ]
  expect listed(tab)[6..]
    == ["KRW +5.7% −0.13 Plover Hybrid at +3%", "USD +3.1% −0.06 Heron Van at +2%"]
  expect style(tab, ".rates tbody tr:nth-child(6) .failing .scale span") == "width: 50%;"
}

test "a currency's line runs from its first rate to its last, with the dot on the month" {
  tab = open_tab("/")
  line = tab.attribute(css(".rates tbody tr:first-child polyline"), "points") else ""
  expect line.ends_with(" 92,9.5") and line.words().list().size == 24
  expect tab.attribute(css(".rates tbody tr:first-child circle"), "cy") == "9.5"
}

// The zero line is at 0, and a rise is above it, where y is negative.
test "a what-if moves a currency's dot, and leaves its line of published rates alone" {
  tab = open_tab("/")
  yen = ".rates tbody tr:nth-child(6)"
  line = tab.attribute(css("{yen} polyline"), "points") else ""
  expect line.ends_with(" 92,-8.5") and tab.texts(css("{yen} .rise")) == ["+8.5%"]
  expect tab.attribute(css("{yen} circle"), "cy") == "-8.5"
  tab.type("Move the Yen", "-10")
  expect tab.texts(css("{yen} .rise")) == ["−2.3%"]
  expect tab.attribute(css("{yen} circle"), "cy") == "2.3"
  expect tab.attribute(css("{yen} polyline"), "points") == line
}

test "the move that's said to sink a model does sink it, and can be undone" {
  tab = open_tab("/")
  expect listed(tab)[5].ends_with("Heron Van at +1%")
  tab.type("Move the Yen", "1")
  expect margins(tab).has("Heron Van −0.05")
  expect tab.texts(css(".rates .rise"))[5] == "+9.6%"
  expect headline_figures(tab)[..3] == ["10 of 17", "5", "€20.2m"]
  expect tab.has_text(css(".what-if"), "JPY +1%")
  tab.click("Back to the records")
  expect margins(tab).has("Heron Van +0.04") and tab.value("Move the Yen") == "0"
  expect tab.count(css(".what-if")) == 0
}

test "another threshold moves every margin" {
  tab = open_tab("/")
  tab.type("Threshold", "70")
  expect margins(tab).has("Heron Van +5.04")
  expect headline_figures(tab)[..3] == ["12 of 17", "0", "€11.0m"]
  expect tab.has_text(css(".what-if"), "threshold 70%")
}

test "with nothing brushed, no currency has an effect" {
  tab = open_tab("/")
  tab.type("Least margin", "2")
  expect listed(tab)[0] == "PLN −9.5% 0.00 No model is brushed"
}

test "“First to fail” says so when the brushed models all fail, or there are none" {
  tab = open_tab("/")
  first = css(".rates .tipping")
  tab.click("Failing")
  expect tab.texts(first) == List.filled(8, "All fail already")
  tab.type("Greatest margin", "16")
  tab.type("Least margin", "15")
  expect tab.texts(first) == List.filled(8, "No model is brushed")
  tab.click("Nearest")
  expect tab.texts(first)[5] == "Heron Van at +1%"
  tab.type("Cushion", "5")
  tab.click("Find the cheapest plan")
  expect tab.texts(css(".lane:not(.outside) .name")) == ["Merlin"]
  expect tab.texts(first)[2] == "None within ±20%"
}

test "a model's sheet shows the currencies that tipped it, and what would tip it back" {
  tab = open_tab("/")
  tab.click("Avocet Electric")
  found = rows(tab, [
    ".model-currencies .label",
    ".model-currencies .points",
    ".model-currencies .tipping",
  ])
  expect found[1] == "Krona −13.74 Qualifies at +4%"
  expect found[3..5] == ["Won −13.60 Qualifies at −6%", "Yen −0.26 –"]
}

test "the move that would sink a model isn't cut off on a tablet" {
  tab = open_screen(810)
  expect tab.texts(css(".rates .tipping"))[1] == "Heron Van at +13%"
  expect not tab.overflows_horizontally(css(".rates td"))
}

test "every model that the nearest move would sink is named" {
  tab = open_tab("/")
  expect tab.texts(css(".rates .tipping"))[3]
    == "Merlin Electric, Avocet Hybrid and Dunlin Hybrid at −2%"

  // Curlew Electric has the greater margin, but the złoty sinks it first, at about −5.3%.
  tab.type("Threshold", "76")
  expect tab.texts(css(".rates .tipping"))[0] == "Dunlin Hybrid and Curlew Electric at −6%"
}

test "a rise and a fall that are as near as each other are both named" {
  tab = open_tab("/")
  tab.type("Month", "10")
  tab.type("Threshold", "72")
  expect tab.texts(css(".rates .tipping"))[3]
    == "Merlin and Dunlin Electric at −14%; Merlin at +14%"
  tab.click("Merlin")
  expect tab.texts(css(".model-currencies .tipping")).has("Fails at −14% or +14%")
}

test "the panel says which models can be first to fail, and how finely moves are tried" {
  tab = open_tab("/")
  expect tab.texts(css(".rates th"))[3] == "First to fail (brushed models)"
  expect tab.has_text(css(".currencies header"), "Moves are tried in whole percentages.")
  tab.resize(770, usual_height)
  expect not tab.overflows_horizontally(css(".rates th"))
}

// They were 187 pixels high while their labels wrapped.
test "a currency's card is short, and has each label on one line" {
  tab = open_tab("/")
  note = "Rates are since Jan 2025, and “First to fail” is for the brushed models."
  expect not tab.is_visible(note)
  for width in [320, 390, 768] {
    tab.resize(width, usual_height)
    expect tab.is_visible(note) and not tab.overflows_horizontally(css(".rates, .rates td"))
    expect tab.bounding_box(css(".rates tbody tr:first-child")).height < 125.0
    labeled = tab.bounding_boxes(css(".rates tbody tr:first-child td:nth-child(n + 3)"))
    expect labeled.size == 3 and labeled.all(cell => cell.height < 26.0)
  }
}
