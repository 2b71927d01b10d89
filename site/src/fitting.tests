// Helpers that check where things lie, as the browser has laid them out in its own font.
import test_tabs { BoundingBox, BrowserTab, css }

pub fn expect_inside(boxes: [BoundingBox], frame: BoundingBox) {
  for box in boxes {
    expect frame.x <= box.x and box.x + box.width <= frame.x + frame.width
    expect frame.y <= box.y and box.y + box.height <= frame.y + frame.height
  }
}

pub fn expect_clear_of(box: BoundingBox, others: [BoundingBox]) {
  expect not others.any(other => other.overlaps(box))
}

pub fn expect_apart(boxes: [BoundingBox]) {
  for i, box in boxes { expect_clear_of(box, boxes[..i]) }
}

// Everything on the map is whole, and nothing covers anything that it shouldn't.
pub fn expect_whole_and_clear(tab: BrowserTab) {
  apart = tab.bounding_boxes(css(".label, .keys, .compass, .flag, .rival"))
  has_guess = not tab.has_text(css(".board"), "Press the river to plant the flag")
  own = if has_guess { tab.bounding_boxes(css(".flag, .ribbon, .stake, .picked")) } else { [] }
  expect_inside(apart + own + tab.bounding_boxes(css(".water")), tab.bounding_box(css(".stage")))
  expect_apart(apart)

  // Only the river, and the ring round a friend's pick, may lie on the player's guess.
  for mark in tab.bounding_boxes(css(".label, .rival:not(.rival-pick)")) {
    expect_clear_of(mark, own)
  }
}

// The smallest phone that the page provides for.
pub const small_phone = BoundingBox { x: 0.0, y: 0.0, width: 320.0, height: 568.0 }
