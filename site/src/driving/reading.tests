// Helpers for reading the page back.
import test_tabs { BrowserTab, css }

// The texts of whatever matches each selector, joined row by row.
pub fn rows(tab: BrowserTab, selectors: [Text]) -> List<Text> {
  columns = selectors.map(selector => tab.texts(css(selector)))
  List.filled_by(columns[0].size, at => columns.map(column => column[at]).join(" "))
}

pub fn style(tab: BrowserTab, selector: Str) -> Text {
  tab.attribute(css(selector), "style") else ""
}

// A percentage as the browser writes it in a style.
pub fn css_percent(thousandths: Int) -> Text {
  var digits = "{thousandths / 1000}.{(thousandths % 1000).zero_pad(3)}"
  while digits.ends_with("0") { digits.truncate(digits.size - 1) }
  "{digits.strip_suffix(".") else digits}%"
}

pub fn headline_figures(tab: BrowserTab) -> List<Text> { tab.texts(css(".figures dt + dd")) }

pub fn margins(tab: BrowserTab) -> List<Text> { rows(tab, [".lane .name", ".lane .margin"]) }

pub fn exposed_lanes(tab: BrowserTab) -> List<Text> {
  tab.texts(css(".lane:has([aria-label='Exposed'] svg) .name"))
}

pub fn supplier_rows(tab: BrowserTab) -> List<Text> {
  tab.texts(css(".by-supplier tr:has(.label)"))
}

pub fn plan_rows(tab: BrowserTab) -> List<Text> { tab.texts(css(".planned tbody tr")) }

// A model that has the warning sign is followed by "(at stake)".
pub fn order_rows(tab: BrowserTab) -> List<Text> {
  var found = tab.texts(css(".orders tbody tr"))
  for at in 0..found.size {
    takers = ".orders tbody tr:nth-child({at + 1}) li"
    marked = tab.texts(css("{takers}:has([aria-label='At stake'] svg)"))
    if marked.is_empty() { continue }
    names = tab.texts(css(takers))
    noted = names.map(name => if marked.has(name) { "{name} (at stake)" } else { name })
    found[at] = found[at].replace(names.join(" "), noted.join(" "))
  }

  found
}

pub fn plan_totals(tab: BrowserTab) -> Text { tab.texts(css(".plan .totals dd")).join(" ") }

// Each row's model and the numbers of its offers, as in "Plover 1 8".
pub fn plan_offers(tab: BrowserTab) -> List<Text> {
  (names, taken) = (tab.texts(css(".planned .name")), tab.texts(css(".planned .taken")))
  List.filled_by(names.size, at => {
    numbers =
      taken[at].words().list().filter_map(word => word.strip_suffix(".").map(it => Text(it)))
    "{names[at]} {numbers.join(" ")}"
  })
}

pub fn offer_tick(number: Int) -> Text { css("[data-offer='{number}']") }
