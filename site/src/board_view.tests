import test_tabs { BrowserTab, css, wait }
import ./doodles { river_address, scribbled }
import ./fitting { expect_whole_and_clear }
import ./person { Name }
import ./playing { press_map }
import ./reading { drawn, number }
import ./tabs { still_tab }

with test_tabs

fn plant_flag(tab: BrowserTab, percent: Int) {
  course = drawn(tab, ".current")
  press_map(tab, course[(course.size - 1) * percent / 100])
}

// `count` is how many flags, labels and lines about the keys there should be.
fn expect_marks(tab: BrowserTab, count: Int) {
  expect tab.bounding_boxes(css(".flag, .label, .keys")).size == count
  expect_whole_and_clear(tab)
}

test "on a phone, a flag that's near the mouth is on the map, and covers no label at the verdict" {
  set_time_limit(120s)
  (width, height) = each((390, 800), (320, 568))
  tab = still_tab()
  tab.resize(width, height)
  wait(100ms)
  tab.click("Flag")
  plant_flag(tab, each(70, 85, 98))
  tab.click("Pull it straight")
  expect_marks(tab, 4)
}

// The last has as low a map as there can be.
const windows = [(320, 568), (1280, 760), (667, 280)]

// It rises in the northwest, and runs along the top of the map and then down its eastern side.
const along_the_edges = [(0.0, 0.0), (650.0, 0.0), (650.0, 400.0)]

test "wherever the flag stands while the player guesses, it and the labels are whole and clear" {
  set_time_limit(120s)
  (width, height) = each(windows)
  tab = still_tab(each("/", river_address(scribbled(along_the_edges))))
  tab.resize(width, height)
  wait(100ms)
  tab.click("Flag")
  expect_marks(tab, 3)
  for percent in 0..=100 by 10 {
    plant_flag(tab, percent)
    expect_marks(tab, 3)
  }
}

test "wherever the flag stands at the verdict, it and the labels are whole and clear" {
  set_time_limit(120s)
  name: Name = each("Test", "Great Winding Mississipi", "WWWWWWWWWWWWWWWWWWWWWWWW")
  tab = still_tab(river_address(scribbled(along_the_edges, name: name)))
  tab.click("Flag")
  plant_flag(tab, each(0, 35, 62, 80, 100))
  tab.click("Pull it straight")
  for (width, height) in windows {
    tab.resize(width, height)
    wait(100ms)
    expect_marks(tab, 4)
  }
}

test "on a phone that's on its side, the verdict's labels are clear of the compass" {
  corners = [(0.0, 0.0), (650.0, 0.0), (650.0, 100.0), (400.0, 100.0)]
  tab = still_tab(river_address(scribbled(corners)))
  tab.click("Flag")
  plant_flag(tab, 98)
  tab.click("Pull it straight")
  expect tab.count(css(".compass")) == 1
  tab.resize(667, each(330, 440))
  wait(100ms)
  expect_marks(tab, 4)
}

test "a scribble that ends in a pond has no bay pointing at it" {
  corners = [(300.0, 10.0), (300.0, 430.0)]
  tab = still_tab(river_address(scribbled(corners)))
  pond = number(tab.attribute(css(".lake"), "cy"))
  outline = (tab.attribute(css(".sea"), "d") else "").cut('h').0.replace("M", "")
  coast = outline.words().list().map(pair => {
    (x, y) = pair.cut(',')
    Point { x: number(x), y: number(y) }
  })

  furthest_inland = coast.min_by(point => point.x) else panic("there's a coast")
  expect (furthest_inland.y - pond).abs() > 20.0
}
