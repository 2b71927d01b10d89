// A round's controls on a touch screen. Larger type is in test/rounds_on_phones.py.
import test_tabs { BrowserTab, css, wait }
import ./doodles { hook, river_address }
import ./fitting { expect_apart, expect_inside, small_phone }
import ./friends { address_of, exact_link, hook_answered }
import ./logbooks { logbook_at }
import ./tabs { phone_tab }

with test_tabs

fn expect_whole_controls(tab: BrowserTab) {
  expect not tab.overflows_horizontally(css("html, .panel, .panel button"))
  controls = tab.bounding_boxes(css(".stage, .caption, .panel :is(button, a, .badge, .points)"))
  expect_inside(controls, small_phone)
  expect_apart(controls)
}

// The map keeps its size, though the controls may take two rows.
fn play_round(tab: BrowserTab) {
  expect_whole_controls(tab)
  map = tab.bounding_box(css(".stage"))
  tab.tap(css(".stage"))
  tab.tap(css(".panel .primary"))
  wait(1s)
  expect_whole_controls(tab)
  expect tab.is_visible(css(".points")) and tab.bounding_box(css(".stage")) == map
}

test "on a small touch screen, every round of a journey has whole buttons" {
  set_time_limit(120s)
  tab = phone_tab("/", 320, 568)
  tab.store(:local, "logbook", logbook_at(25, 0))
  for round in 1..=10 {
    if round == 6 {
      expect tab.texts(css(".segmented button")) == ["Meldawell", "Gullawell"]
    }

    play_round(tab)
    tab.tap(css(".panel .primary"))
  }
}

test "so does a scribble's link, and a round of a match" {
  set_time_limit(120s)
  address = each(
    river_address(hook()),
    address_of(exact_link("Ann", 25)),
    address_of(hook_answered("Bob", :flag, 315)),
  )
  play_round(phone_tab(address, 320, 568))
}

test "the map has a known height on each of these phones, before and after the pull" {
  set_time_limit(120s)
  (width, height, map) =
    each((320, 568, 236.0), (360, 740, 408.0), (390, 844, 550.0), (844, 390, 238.0))
  tab = phone_tab("/", width, height)
  tab.store(:local, "logbook", logbook_at(25, 0))
  expect tab.bounding_box(css(".stage")).height.is_near(map, 1.0)
  tab.tap(css(".stage"))
  tab.tap("Pull it straight")
  expect tab.is_visible("Next river") and tab.bounding_box(css(".stage")).height.is_near(map, 1.0)
}

test "a touch screen has no line about the keys until one is pressed, outside a field" {
  set_time_limit(120s)
  line = "Arrow keys move 1 km; comma and period, 100 m."
  tab = phone_tab("/#scribble", 320, 568)
  tab.type("Its name", "Hook")
  tab.tap("Play")
  tab.tap("A little more")
  expect not tab.is_visible(line)
  tab.press_in("Your guess", each("right", "."))
  expect tab.is_visible(line)
  for _ in 0..2 { tab.press("enter") }
  expect tab.has_text(css(".cartouche"), "Round 2 of 10") and tab.is_visible(line)
}
