import test_tabs { css, open_blank_tab, open_tab, wait }
import ./reading { drawn }

with test_tabs

test "a pen writes the line, which then turns to water with one source" {
  tab = open_tab("/")
  tab.set_frame_rate(5)
  wait(1s)
  begun = drawn(tab, ".current").size
  expect tab.count(css(".pen")) == 1
  wait(4s)
  expect tab.count(css(".pen")) == 0 and tab.count(css(".source")) == 1
  expect drawn(tab, ".current").size > begun > 100
}

test "someone who asks for less motion gets the river at once" {
  tab = open_blank_tab()
  tab.set_reduced_motion(true)
  tab.visit("/")
  expect tab.count(css(".pen")) == 0 and drawn(tab, ".current").size > 900
}
