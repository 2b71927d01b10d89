// Scribble's sheet stays still from press to release, so that a line goes only where the pen went.
import test_tabs { BrowserTab, css }
import ./point { Point }
import ./reading { drawn, guess_links, number, phone_tab, still_tab }

with test_tabs

type Pen = finger | mouse

fn sheet_for(pen: Pen, width: Int, height: Int) -> BrowserTab {
  if pen == :finger { return phone_tab("/#scribble", width, height) }
  tab = still_tab("/#scribble")
  tab.resize(width, height)
  tab
}

fn scroll_to_foot(tab: BrowserTab) { tab.scroll_by(css(".pad"), 0.0, 5000.0) }

// The place that's these percentages of the way across the sheet and down it.
fn place(tab: BrowserTab, across: Int, down: Int = 50) -> Point {
  box = tab.attribute(css(".pad"), "viewBox") else panic("the sheet has a size")
  sides = box.words().list().map(side => number(side))
  Point { x: sides[2] * F64(across), y: sides[3] * F64(down) } / 100.0
}

// The sheet has to stay where it was for as long as the pen is down.
fn stroke(tab: BrowserTab, pen: Pen, from: Point, to: Point) {
  pad = css(".pad")
  sheet = tab.bounding_box(pad)
  if pen == :finger {
    tab.finger_down(pad, from.x, from.y)
  } else {
    tab.point_at(pad, from.x, from.y)
    tab.pointer_down()
  }

  expect tab.bounding_box(pad) == sheet
  if pen == :finger { tab.finger_move(pad, to.x, to.y) } else { tab.point_at(pad, to.x, to.y) }
  expect tab.bounding_box(pad) == sheet
  if pen == :finger { tab.finger_up() } else { tab.pointer_up() }
}

fn is_level(tab: BrowserTab) -> Bool {
  line = drawn(tab, ".line")
  line.all(point => point.y.is_near(line[0].y, 1.0))
}

test "on a phone that's scrolled to its foot, a level line is carried on level" {
  tab = sheet_for(:finger, 390, 844)
  ring = place(tab, each(60, 30))
  stroke(tab, :finger, place(tab, 5), ring)
  scroll_to_foot(tab)
  stroke(tab, :finger, ring, place(tab, 90))
  expect is_level(tab)
  tab.tap("Try it yourself")
  guess_links(tab, 340)
  expect tab.is_visible("The Scribble is 34.0 km long, which is 1.0 times its span.")
}

test "in a window that's scrolled to its foot, a mouse carries on or starts afresh level" {
  tab = sheet_for(:mouse, 800, 900)
  stroke(tab, :mouse, place(tab, 5), place(tab, 60))
  scroll_to_foot(tab)
  stroke(tab, :mouse, place(tab, each(60, 20)), place(tab, 90))
  expect is_level(tab)
}
