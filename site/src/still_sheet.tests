// Scribble's sheet stays still from press to release, so that a line goes only where the pen went.
import test_tabs { BrowserTab, css, wait }
import ./playing { guess_links }
import ./point { Point }
import ./reading { drawn, number }
import ./tabs { phone_tab, still_tab }

with test_tabs

type Pen = finger | mouse

fn sheet_for(pen: Pen, width: Int, height: Int) -> BrowserTab {
  if pen == :finger { return phone_tab("/#scribble", width, height) }
  tab = still_tab("/#scribble")
  tab.resize(width, height)
  tab
}

fn scroll_to_foot(tab: BrowserTab) { tab.scroll_by(css(".pad"), 0.0, 5000.0) }

// The place that's these percentages of the way across the sheet and down it.
fn place(tab: BrowserTab, across: Int, down: Int = 50) -> Point {
  box = tab.attribute(css(".pad"), "viewBox") else panic("the sheet has a size")
  sides = box.words().list().map(side => number(side))
  Point { x: sides[2] * F64(across), y: sides[3] * F64(down) } / 100.0
}

// The sheet has to stay where it was for as long as the pen is down. A step scrolls its target
// into view, so these aim at the whole page, and the sheet may be partly off the screen.
fn stroke(tab: BrowserTab, pen: Pen, from: Point, to: Point) {
  (pad, page) = (css(".pad"), css(".app"))
  sheet = tab.bounding_box(pad)
  corner = Point { x: sheet.x, y: sheet.y - tab.bounding_box(page).y }
  scale = sheet.width / place(tab, 100).x
  (start, end) = (corner + from * scale, corner + to * scale)
  if pen == :finger {
    tab.finger_down(page, start.x, start.y)
  } else {
    tab.point_at(page, start.x, start.y)
    tab.pointer_down()
  }

  expect tab.bounding_box(pad) == sheet
  if pen == :finger {
    tab.finger_move(page, end.x, end.y)
  } else {
    tab.point_at(page, end.x, end.y)
  }

  expect tab.bounding_box(pad) == sheet
  if pen == :finger { tab.finger_up() } else { tab.pointer_up() }
}

fn is_level(tab: BrowserTab) -> Bool {
  line = drawn(tab, ".line")
  line.all(point => point.y.is_near(line[0].y, 1.0))
}

test "on a phone that's scrolled to its foot, a level line is carried on level" {
  tab = sheet_for(:finger, 390, 844)
  ring = place(tab, each(60, 30))
  stroke(tab, :finger, place(tab, 5), ring)
  scroll_to_foot(tab)
  stroke(tab, :finger, ring, place(tab, 90))
  expect is_level(tab)
  tab.tap("Try it yourself")
  guess_links(tab, 340)
  expect tab.is_visible("The Scribble is 34.0 km long, which is 1.0 times its span.")
}

test "in a window that's scrolled to its foot, a mouse carries on or starts afresh level" {
  tab = sheet_for(:mouse, 800, 900)
  stroke(tab, :mouse, place(tab, 5), place(tab, 60))
  scroll_to_foot(tab)
  stroke(tab, :mouse, place(tab, each(60, 20)), place(tab, 90))
  expect is_level(tab)
}

// What's under the sheet as the pen comes down.
type Below = nothing_yet | link | copied_link | brook | hidden_source | fork

fn show(tab: BrowserTab, pen: Pen, below: Below) {
  (corners, words): (List<(Int, Int)>, Str) = match below {
    :nothing_yet => ([], "When you lift the pen")
    :link | :copied_link => ([(5, 80), (60, 80)], "Copy link")
    :brook => ([(40, 80), (60, 80)], "only a brook")
    :hidden_source => ([(60, 50), (30, 50), (30, 20), (60, 20), (60, 80)], "Its source")
    :fork => ([(5, 80), (30, 80), (30, 50), (30, 80), (60, 80)], "Cut back")
  }

  for i in 1..corners.size {
    (from, to) = (corners[i - 1], corners[i])
    stroke(tab, pen, place(tab, from.0, down: from.1), place(tab, to.0, down: to.1))
  }

  expect tab.has_text(css(".desk"), words)
  if below == :copied_link { tab.click("Copy link") }
}

test "a stroke goes only where the pen went, whatever is below the sheet and however it's scrolled" {
  set_time_limit(240s)
  (pen, width, height) = each<(Pen, Int, Int)>(
    (:finger, 390, 844),
    (:finger, 320, 640),
    (:mouse, 800, 900),
    (:mouse, 900, 560),
  )
  tab = sheet_for(pen, width, height)
  below = each(Below.all)
  show(tab, pen, below)

  // Each line's ring is 60% of the way across.
  for (start, above_foot) in [(60, 0.0), (20, 0.0), (60, 30.0), (20, 100.0)] {
    scroll_to_foot(tab)
    tab.scroll_by(css(".pad"), 0.0, -above_foot)
    (from, to) = (place(tab, start, down: 80), place(tab, 90, down: 80))
    kept = if start == 60 and below != :nothing_yet { drawn(tab, ".line") } else { [] }
    stroke(tab, pen, from, to)
    line = drawn(tab, ".line")
    expect line[..kept.size] == kept and line[line.size - 1].distance(to) < 1.5
    expect line[kept.size..].all(point => point.y.is_near(to.y, 1.5) and point.x > from.x - 1.5)
    tab.press_in(if below == :nothing_yet { "Clear" } else { "Undo" }, "enter")
  }
}

test "the wheel and the keys scroll the page, but not while the pen is down" {
  set_time_limit(120s)
  way = each("wheel", "down", "space", "end")
  tab = sheet_for(:mouse, 800, 600)
  tab.point_at(css(".pad"), 330.0, 220.0)
  sheet = tab.bounding_box(css(".pad"))
  for is_down in [true, false] {
    if is_down { tab.pointer_down() } else { tab.pointer_up() }
    if way == "wheel" { tab.scroll_by(css(".pad"), 0.0, 80.0) } else { tab.press(way) }
    wait(500ms)
    expect (tab.bounding_box(css(".pad")) == sheet) == is_down
  }
}

test "a second finger scrolls the page, but not while the first is on the sheet" {
  tab = sheet_for(:finger, 320, 640)
  sheet = tab.bounding_box(css(".pad"))
  for is_down in [true, false] {
    if is_down { tab.finger_down(css(".pad"), 200.0, 200.0) } else { tab.finger_up() }
    tab.finger_down(css("hgroup"), 100.0, 100.0, finger: 2)
    tab.finger_move(css("hgroup"), 100.0, 10.0, finger: 2)
    tab.finger_up(finger: 2)
    expect (tab.bounding_box(css(".pad")) == sheet) == is_down
  }
}
