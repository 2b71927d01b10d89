import test_tabs { css, open_blank_tab, open_tab, wait }
import ./doodles { river_address, straight }
import ./fitting { expect_clear_of }
import ./logbooks { logbook_after_visits, logbook_at }
import ./playing { play_rounds }
import ./reading { drawn }
import ./tabs { still_tab }

with test_tabs

test "a pen writes the line, which then turns to water with one source" {
  tab = open_tab("/")
  tab.set_frame_rate(5)
  wait(1s)
  begun = drawn(tab, ".current").size
  expect tab.count(css(".pen")) == 1
  wait(4s)
  expect tab.count(css(".pen")) == 0 and tab.count(css(".source")) == 1
  expect drawn(tab, ".current").size > begun > 100
}

test "someone who asks for less motion gets the river at once" {
  tab = open_blank_tab()
  tab.set_reduced_motion(true)
  tab.visit("/")
  expect tab.count(css(".pen")) == 0 and drawn(tab, ".current").size > 900
}

test "every screen fits a phone, and the map keeps its size from question to verdict" {
  set_time_limit(120s)
  tab = still_tab()
  play_rounds(tab, 2)
  (width, height) = each((320, 640), (390, 720), (800, 380))
  tab.resize(width, height)
  for _ in 0..2 {
    map = tab.bounding_box(css(".stage"))
    button = tab.bounding_box(css(".panel .primary"))
    expect button.x + button.width < F64(width) and button.y + button.height < F64(height)
    tab.press("up")
    tab.press("enter")
    expect tab.bounding_box(css(".stage")) == map
    tab.click("Next river")
  }

  for screen in ["Scribble", "Record", "Play"] {
    tab.click(screen)
    expect not tab.overflows_horizontally(css("html"))
  }
}

test "the map fits a window that was resized while another screen was showing" {
  tab = still_tab()
  tab.click("Record")
  tab.resize(500, 700)
  tab.click("Play")
  wait(100ms)
  expect (tab.attribute(css(".board"), "viewBox") else "").starts_with("0 0 500 ")
}

test "pressing things at random never breaks the page" {
  set_time_limit(120s)
  still_tab().run_random_steps(60)
}

test "nothing lies over the map, on any screen and however many people play" {
  set_time_limit(120s)
  scribble = straight(300.0)
  tab = still_tab(each("/", river_address(scribble)))
  tab.store(:local, "logbook", logbook_after_visits(scribble.id(), 12))
  for (width, height) in [(320, 640), (667, 330), (1280, 760)] {
    tab.resize(width, height)
    map = tab.bounding_box(css(".stage"))
    expect_clear_of(map, tab.bounding_boxes(css(".masthead, .game > :not(.stage)")))
    expect not tab.overflows_horizontally(css("html"))
  }
}

test "whatever is drawn on with the pointer can be reached by Tab, and hears the arrows" {
  (address, surface) = each(("/", ".stage"), ("/#scribble", ".pad"))
  tab = still_tab(address)
  tab.focus("Record")
  for _ in 0..2 { tab.press("tab") }
  expect tab.is_focused(css(surface))
  before = tab.screen()
  tab.press("right")
  expect tab.screen() != before
}

const loss = "The saved players and records couldn't be read, so the game has started afresh."

test "a logbook that was cut short is told of, and its text is kept" {
  tab = still_tab()
  play_rounds(tab, 1)
  expect not tab.is_visible(loss)
  tab.click("Record")
  saved = tab.stored(:local, "logbook") else panic("it should be saved")
  cut = saved[..saved.size - 9]
  tab.store(:local, "logbook", cut)
  tab.reload()
  expect tab.is_visible(loss)
  tab.click("Play")
  play_rounds(tab, 1)
  expect tab.has_text(css(".cartouche"), "Round 2 of 10")
  expect tab.stored(:local, "logbook.unread") == cut
}

test "every screen tells of a logbook that can't be read, and of no other" {
  set_time_limit(120s)
  river = river_address(straight(300.0))
  (text, is_lost) = each<(Text?, Bool)>(
    (none, false),
    (some(logbook_at(1, 2)), false),
    (some(""), true),
    (some(`{"people":[]}`), true),
    (some(`{"people":[{"name":"A","seed":1,"round":7}]}`), true),
  )

  tab = still_tab(each("/", "/#scribble", "/#record", river, "/#river="), logbook: text)
  expect tab.is_visible(loss) == is_lost
}

test "the notice stays until it's dismissed, and then stays away until there's another loss" {
  set_time_limit(120s)
  tab = still_tab(logbook: "\{")
  rounds = each(0, 1)
  play_rounds(tab, rounds)
  tab.click("Record")
  wait(1h)
  expect tab.is_visible(loss)
  tab.reload()
  other = still_tab()
  expect tab.is_visible(loss) and other.is_visible(loss)

  tab.press_in("Dismiss", "enter")
  expect not tab.is_visible(loss) and not other.is_visible(loss)
  other.close()
  tab.reload()
  expect not tab.is_visible(loss)
  tab.click("Play")
  play_rounds(tab, 1)
  expect tab.has_text(css(".cartouche"), "Round {rounds + 2} of 10")
  expect tab.stored(:local, "logbook.unread") == "\{"

  tab.store(:local, "logbook", "\{")
  tab.reload()
  expect tab.is_visible(loss)
}

test "the notice shows, and can be dismissed, when nothing can be saved" {
  tab = still_tab()
  tab.store(:local, "logbook", "\{")
  tab.set_storage_full(true)
  tab.reload()
  play_rounds(tab, 1)
  expect tab.is_visible(loss)
  tab.click(css(".loss button"))
  expect not tab.is_visible(loss)
  expect ["logbook", "logbook.unread"].any(key => tab.stored(:local, key) == "\{")
}

test "a tab that still has the logbook doesn't say that it's lost, and saves it again" {
  tab = still_tab(logbook: logbook_at(1, 2))
  tab.store(:local, "logbook", "\{", is_heard: each(true, false))
  play_rounds(tab, 1)
  tab.reload()
  expect tab.has_text(css(".cartouche"), "Round 4 of 10") and not tab.is_visible(loss)
}

test "the notice covers neither the map nor its buttons on a phone" {
  tab = still_tab(logbook: "\{")
  tab.resize(320, 568)
  expect_clear_of(tab.bounding_box(css(".loss")), tab.bounding_boxes(css(".masthead, main")))
  expect not tab.overflows_horizontally(css("html"))
}
