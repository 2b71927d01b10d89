import test_tabs { BrowserTab, css, wait }
import ./reading { drawn, press_map, still_tab }

with test_tabs

fn plant_flag(tab: BrowserTab, percent: Int) {
  course = drawn(tab, ".current")
  press_map(tab, course[(course.size - 1) * percent / 100])
}

// As the browser has laid them out, in its own font.
fn expect_whole_and_clear(tab: BrowserTab, count: Int) {
  (map, marks) = (tab.bounding_box(css(".stage")), tab.bounding_boxes(css(".flag, .label, .keys")))
  expect marks.size == count
  for i, mark in marks {
    expect map.x <= mark.x and mark.x + mark.width <= map.x + map.width
    expect map.y <= mark.y and mark.y + mark.height <= map.y + map.height
    expect not marks[..i].any(other => other.overlaps(mark))
  }
}

test "on a phone, a flag that's near the mouth is on the map, and covers no label at the verdict" {
  set_time_limit(120s)
  (width, height) = each((390, 800), (320, 568))
  tab = still_tab()
  tab.resize(width, height)
  wait(100ms)
  tab.click("Flag")
  plant_flag(tab, each(70, 85, 98))
  tab.click("Pull it straight")
  expect_whole_and_clear(tab, 4)
}
