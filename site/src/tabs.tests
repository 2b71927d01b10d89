// Helpers that open tabs.
import json
import test_tabs { BrowserTab, open_blank_tab }
import ./logbook { Logbook }

// A tab in which nothing is animated, so that each step's result shows at once. `logbook` is the
// text that's saved in its browser before it opens.
pub fn still_tab(address: Str = "/", browser: Str = "tab", logbook: Str? = none) -> BrowserTab {
  tab = open_blank_tab(browser: browser)
  tab.set_reduced_motion(true)
  tab.resize(1280, 760)
  if logbook is not none { tab.store(:local, "logbook", logbook) }
  tab.visit(address)
  tab
}

pub fn record_of(book: Logbook) -> BrowserTab { still_tab("/#record", logbook: json.encode(book)) }

// A touch screen on which nothing is animated.
pub fn phone_tab(address: Str, width: Int, height: Int) -> BrowserTab {
  tab = open_blank_tab()
  tab.add_touch_screen()
  tab.set_reduced_motion(true)
  tab.resize(width, height)
  tab.visit(address)
  tab
}
