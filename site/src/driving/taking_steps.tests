// Takes an analyst's steps on the page, and keeps the plain record up with them.
import test_tabs { BrowserTab, css }
import ../data/fleet { models }
import ../reference/page_state { PageState }
import ../reference/steps { Step, record }
import ./sheet { click_offers }

// A step whose control isn't there is left out of both.
pub fn take_step(tab: BrowserTab, edit state: PageState, step: Step) {
  if not is_available(tab, state, step) { return }
  perform(tab, state, step)
  record(edit state, step)
}

// Only the charts' rows are looked for on the page. For the rest, the record says, so a control
// that's wrongly missing fails the test.
fn is_available(tab: BrowserTab, state: PageState, step: Step) -> Bool {
  match step {
    :back_to_records => state.is_supposing()
    :country(label) => state.country == label or tab.count(row_label("country", label)) > 0
    :component(label) => state.component == label or tab.count(row_label("component", label)) > 0
    :pick(supplier) => tab.count(row_label("supplier", supplier)) > 0
    :include(supplier) => tab.count(supplier_tick(supplier)) > 0
    :chase(is_ending) => not state.to_chase(is_ending).is_empty()
    :close_impact => not state.picked.is_empty()
    :undo => not state.undoable.is_empty()
    else => true
  }
}

fn perform(tab: BrowserTab, state: PageState, step: Step) {
  match step {
    :month(month) => tab.type("Month", "{month}")
    :threshold(threshold) => tab.type("Threshold", "{threshold}")
    :shift(currency, shift) => tab.type("Move the {currency.label}", "{shift}")
    :back_to_records => tab.click("Back to the records")
    :brush(low, high) => {
      // Neither thumb can pass the other.
      if low > state.high { tab.type("Greatest margin", "{high}") }
      tab.type("Least margin", "{low}")
      tab.type("Greatest margin", "{high}")
    }
    :country(label) => toggle_filter(tab, "country", label, state.country)
    :component(label) => toggle_filter(tab, "component", label, state.component)
    :search(words) => tab.type("Find a supplier", words)
    :pick(supplier) => tab.click(row_label("supplier", supplier))
    :include(supplier) => tab.click(supplier_tick(supplier))
    :chase(true) => tab.click(css(".group.ending .all"))
    :chase(false) => tab.click(css(".group:not(.ending) .all"))
    :close_impact => tab.click("Close the impact")
    :offer(at, number) => click_offers(tab, models[at].name, [number])
    :cushion(points) => tab.type("Cushion", "{points}")
    :find_plan => tab.click("Find the cheapest plan")
    :clear_plan => tab.click("Clear the plan")
    :switch_plan => tab.click("Apply the plan")
    :undo => tab.click("Undo")
    :reload => tab.reload()
  }
}

fn toggle_filter(tab: BrowserTab, chart: Str, label: Text, filter: Text?) {
  tab.click(if filter == label { "Remove the filter {label}" } else { row_label(chart, label) })
}

fn row_label(chart: Str, label: Str) -> Text { css(".by-{chart} .label", text: label) }

fn supplier_tick(supplier: Str) -> Text { css("[aria-label='Include {supplier}']") }
