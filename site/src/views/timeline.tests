import test_tabs { css, open_tab, wait }
import ../driving/reading { headline_figures, style }

with test_tabs

test "the timeline draws each month's duty, and a click goes to that month" {
  tab = open_tab("/")
  march = ".duty-timeline .month:nth-child(15)"
  expect tab.attribute(css(march), "data-tip") == "Mar 2026: €22.6m"
  expect style(tab, "{march} span") == "top: 1.2%; bottom: 0%;"
  expect style(tab, ".duty-timeline .current span") == "top: 33.4%; bottom: 0%;"
  tab.click(css(march))
  expect tab.is_visible("March 2026") and headline_figures(tab)[2] == "€22.6m"
}

test "a model's timeline has its margins above and below the threshold" {
  tab = open_tab("/")
  tab.click("Plover")
  expect tab.is_visible("Between −4.23 and +3.65")
  expect style(tab, ".margin-timeline .month:first-child span") == "top: 14.2%; bottom: 53.7%;"
  expect style(tab, ".margin-timeline .current span") == "top: 46.3%; bottom: 18.9%;"
  tab.type("Month of this sheet", "20")
  expect tab.texts(css(".facts dd"))[0] == "+1.64"
}

test "playing starts over from the first month, and stops at the last" {
  tab = open_tab("/")
  tab.click("Play the months")
  expect tab.is_visible("January 2025")
  wait(1300ms)
  expect tab.is_visible("March 2025")
  wait(20s)
  expect tab.is_visible("December 2026") and tab.is_visible("Play the months")
}

test "choosing a month stops the playing" {
  tab = open_tab("/")
  tab.click("Play the months")
  tab.type("Month", "23")
  wait(2s)
  expect tab.is_visible("December 2026") and tab.is_visible("Play the months")
}
