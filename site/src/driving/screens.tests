// The screens that the tests open the page on.
import test_tabs { BrowserTab, open_blank_tab }

// What `open_tab` gives. It's for the tests that are only about the width.
pub const usual_height = 800

// This has room for the whole page, or for a sheet with every branch open. Some tests need that,
// since the parts tree only draws the rows that are near the screen, a scroll hides a tooltip, and
// a drag can't reach what's off the screen.
pub const tall_height = 4000

// A touch screen has to be there before the page loads.
pub fn open_screen(width: Int, height: Int = usual_height, is_touch: Bool = false) -> BrowserTab {
  tab = open_blank_tab()
  if is_touch { tab.add_touch_screen() }
  tab.resize(width, height)
  tab.visit("/")
  tab
}

pub fn open_tall_tab() -> BrowserTab { open_screen(1440, height: tall_height) }
