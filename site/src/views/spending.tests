import test_tabs { BrowserTab, css, open_tab, role, wait }
import ../driving/reading { headline_figures, margins, rows, style }
import ../rules/ledger { Origin }

with test_tabs

fn chart(tab: BrowserTab, facet: Str) -> List<Text> {
  rows(tab, [".by-{facet} .label", ".by-{facet} .foreign", ".by-{facet} .total"])
}

test "the charts add up the parts of the brushed models" {
  tab = open_tab("/")
  expect chart(tab, "country") == [
    "Japan €25.7m €37.1m",
    "South Korea €9.7m €15.5m",
    "Czechia €8.3m €27.1m",
    "United States €7.8m €13.0m",
    "Britain €4.3m €17.0m",
    "China €3.4m €14.7m",
    "Germany €0 €62.1m",
    "Poland €0 €33.9m",
    "Sweden €0 €16.5m",
  ]
  expect chart(tab, "component")[..2] == ["Electronics €23.8m €33.6m", "Chassis €15.6m €36.2m"]
  tab.click("All")
  expect chart(tab, "component")[0] == "Electronics €54.2m €75.8m"
}

test "a bar is split by origin, and drawn to the scale of the longest" {
  tab = open_tab("/")
  widths = Origin.all.map(origin => style(tab, ".by-component .bar-row:first-child .{origin.name}"))
  expect widths == ["width: 39%;", "width: 19.6%;", "width: 1.9%;", "width: 22.1%;"]
}

test "a bar filters the other charts until it's clicked again, and no verdict moves" {
  tab = open_tab("/")
  (figures, lanes, countries) = (headline_figures(tab), margins(tab), chart(tab, "country"))
  tab.click(css(".label", text: "Japan"))
  tab.click(css(".label", text: "Czechia"))
  expect chart(tab, "component")[..2] == ["Electronics €8.0m €8.0m", "Battery €291k €901k"]
  expect chart(tab, "country") == countries
  expect headline_figures(tab) == figures and margins(tab) == lanes
  tab.click(css(".label", text: "Czechia"))
  expect chart(tab, "component")[0] == "Electronics €23.8m €33.6m"
}

test "a filter that's left with nothing to match says so, and can still be removed" {
  tab = open_tab("/")
  tab.click(css(".label", text: "Battery"))
  tab.type("Greatest margin", "-2")
  expect tab.is_visible("The brushed models have no parts that match the filters.")
  tab.click("Remove the filter Battery")
  expect chart(tab, "country").size == 9
}

test "an empty brush says what to do" {
  tab = open_tab("/")
  tab.type("Least margin", "2")
  expect tab.is_visible("No model is under the brush. Widen it to see some parts.")
}

test "the keyboard can read how a bar is split" {
  tab = open_tab("/")
  tab.press_in(css(".by-country .bar-row:nth-child(2)"), "tab")
  wait(1s)
  expect tab.texts(role(:tooltip)) == ["Undeclared €8.3m · Rolled up €610k · Declared €18.2m"]
}
