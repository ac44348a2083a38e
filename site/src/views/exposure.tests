import test_tabs { BrowserTab, css, open_tab }
import ../driving/reading { exposed_lanes, margins }
import ../driving/screens { open_screen }
import ../driving/sheet { open_sheet }

with test_tabs

const meaning = "would fail if one currency alone moved by up to 5% from its slider."

fn badges_of(tab: BrowserTab, model: Str) -> List<Text> {
  open_sheet(tab, model)
  badges = tab.texts(css("dialog .verdict-badge"))
  expect tab.has_text(css("dialog"), meaning) == badges.has("Exposed")
  tab.click("Close")
  badges
}

test "a clear model that a small move would sink is marked, though it's outside the brush" {
  tab = open_tab("/")
  expect exposed_lanes(tab) == ["Plover Electric"]
  expect tab.texts(css(".lane.outside .name")).has("Plover Electric")
  expect tab.has_text(css(".margins"), meaning)
  expect badges_of(tab, "Plover Electric") == ["Clear", "Exposed"]
  expect badges_of(tab, "Wren Electric") == ["Clear"]
  expect badges_of(tab, "Heron Van") == ["On the edge"]

  tab.type("Month", "22")
  expect exposed_lanes(tab) == []
  tab.type("Month", "21")
  expect exposed_lanes(tab) == ["Plover Electric"]
}

test "the moves are counted from the slider, and a model that has failed isn't marked" {
  tab = open_tab("/")
  tab.type("Move the Krona", "1")
  expect exposed_lanes(tab) == ["Plover Electric"]
  tab.type("Move the Krona", "2")
  expect exposed_lanes(tab) == []
  tab.type("Move the Krona", "-4")
  expect exposed_lanes(tab) == [] and margins(tab).has("Plover Electric −3.36")
}

test "the plan's panel names the cars that are exposed as planned, whatever the switch" {
  tab = open_tab("/")
  named = css(".plan .exposed")
  expect tab.texts(named) == []
  tab.type("Cushion", "5")
  tab.click("Find the cheapest plan")
  three = "Exposed as planned: Plover Electric, Curlew Electric and Merlin Electric"
  expect tab.texts(css(".under-cushion")) == ["Under the cushion: Merlin (+1.09)"]
  expect tab.texts(named) == [three]
  expect exposed_lanes(tab).sorted() == ["Curlew Electric", "Merlin Electric", "Plover Electric"]

  tab.click("Apply the plan")
  expect tab.texts(named) == [three] and exposed_lanes(tab) == ["Plover Electric"]
}

test "the mark fits between the track and the widest margin, on a phone too" {
  tab = open_screen(each(320, 1440))
  tab.type("Threshold", "72")
  lane = ".lane:has([aria-label='Exposed'])"
  expect tab.texts(css("{lane} .margin")).last() == "+12.55"
  (marks, track) = (tab.bounding_boxes(css("{lane} svg")), tab.bounding_box(css(".brush")))
  expect marks.all(mark => mark.width > 12.0 and mark.x >= track.x + track.width)
}
