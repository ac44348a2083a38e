// Helpers for working a model's sheet.
import test_tabs { BrowserTab, css }
import ./reading { offer_tick }

// This goes by the model's lane, since a plan or an impact can show the same name elsewhere.
pub fn open_sheet(tab: BrowserTab, model: Str) { tab.click(css(".lane .name", text: model)) }

// Opens the model's sheet, ticks or unticks each of these offers in turn, and closes it.
pub fn click_offers(tab: BrowserTab, model: Str, numbers: [Int]) {
  open_sheet(tab, model)
  for number in numbers { tab.click(offer_tick(number)) }
  tab.click("Close")
}

pub fn open_every_branch(tab: BrowserTab) {
  while tab.texts(css(".tree [aria-expanded=false] strong")).first() is some(name) {
    tab.click(css(".tree strong", text: name))
  }
}
