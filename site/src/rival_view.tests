import test_tabs { BrowserTab, css, open_tab, wait }
import ./fitting { expect_whole_and_clear }
import ./friends { address_of, exact_link, hook_answered }
import ./journey
import ./line { Length }
import ./logbooks { logbook_at }
import ./person { Name }
import ./playing { guess_links, guess_percent }
import ./reading { drawn, number, ribbon_pixels, river_pixels }
import ./tabs { still_tab }

with test_tabs

const widest: Name = "WWWWWWWWWWWWWWWWWWWWWWWW"

// The last has as low a map as there can be.
const windows = [(320, 568), (390, 800), (1280, 760), (667, 280)]

fn expect_readable_in_each_window(tab: BrowserTab) {
  for (width, height) in windows {
    tab.resize(width, height)
    wait(100ms)
    expect_whole_and_clear(tab)
    expect tab.bounding_boxes(css(".of-rival")).all(label => label.height >= 13.0)
    expect not tab.overflows_horizontally(css("html"))
  }
}

fn rival_pixels(tab: BrowserTab) -> F64 { number(tab.attribute(css(".rival-silk"), "width")) }

test "both ribbons are on the river's scale, whole and clear, however long either is" {
  set_time_limit(120s)
  (name, theirs, own) = each<(Name, Length, Int)>(
    ("Ann", 540, 660),
    ("Ann", 4000, 1),
    ("Maximiliana Mountbatten", 1, 4000),
    (widest, 600, 600),
  )

  tab = still_tab(address_of(hook_answered(name, :ribbon, theirs)))
  expect tab.count(css(".rival, .of-rival")) == 0
  guess_links(tab, own)
  expect (rival_pixels(tab) / river_pixels(tab)).is_near(F64(theirs) / 600.0, 0.001)
  expect (ribbon_pixels(tab) / river_pixels(tab)).is_near(F64(own) / 600.0, 0.001)
  expect tab.bounding_box(css(".ends")).x.is_near(tab.bounding_box(css(".hem")).x, 0.1)
  expect_readable_in_each_window(tab)
}

test "both flags are on the river's scale, whole and clear, wherever either stands" {
  set_time_limit(120s)
  (theirs, own) = each<(Length, Int)>((300, 300), (1, 600), (600, 1), (315, 365))
  tab = still_tab(address_of(hook_answered(each<Name>("Ann", widest), :flag, theirs)))
  guess_links(tab, own)
  pole = tab.bounding_box(css(".rival-flag")).x - tab.bounding_box(css(".stage")).x
  expect pole.is_near(drawn(tab, ".current")[theirs].x, 1.5)
  expect tab.has_text(css(".board"), "flag, {theirs / 10}.{theirs % 10} km")
  expect_readable_in_each_window(tab)
}

test "a friend's pick is ringed and named, and so is the player's" {
  set_time_limit(120s)
  :pair(pair) = journey.rounds(7)[2] else panic("round 3 is a pair")
  (name, picked) = (each<Name>("Ann", widest), each(0, 1))
  river = pair.rivers()[picked]
  var link = exact_link(name, 7)
  link.card.guesses[2] = pair.pick(river)
  tab = still_tab("/#record")
  tab.store(:local, "logbook", logbook_at(7, 2))
  tab.visit(address_of(link))
  tab.press("up")
  tab.press("enter")

  words = "{name}'s pick, the {river.name} · {pair.pick(river).points()} points"
  expect tab.texts(css(".of-rival")) == [words] and tab.has_text(css(".controls"), words)
  expect tab.texts(css(".river-name")).map(label => label.ends_with("your pick")) == [true, false]
  ring = tab.bounding_box(css(".rival-pick"))
  expect ring.overlaps(tab.bounding_box(css(".stream-{picked} .water")))
  expect not ring.overlaps(tab.bounding_box(css(".stream-{1 - picked} .water")))
  expect_readable_in_each_window(tab)
}

test "with several friends, the verdict shows the one whose link came first" {
  tab = still_tab(address_of(exact_link("Zoe", 7)))
  guess_percent(tab, 100)
  tab.click("Next river")
  tab.visit(address_of(exact_link("Ann", 7)))
  guess_percent(tab, 100)
  expect tab.has_text(css(".of-rival"), "Zoe's ribbon")
}

test "through the pull, a friend's ribbon keeps the river's scale, and its points wait" {
  set_time_limit(120s)
  tab = open_tab(address_of(hook_answered("Ann", :ribbon, 4000)))
  tab.resize(1280, 760)
  tab.set_frame_rate(5)
  guess_links(tab, 600)
  wait(1200ms)
  for _ in 0..4 {
    expect (rival_pixels(tab) / river_pixels(tab)).is_near(4000.0 / 600.0, 0.01)
    expect tab.count(css(".of-rival")) == 0
    wait(400ms)
  }

  wait(5s)
  expect tab.texts(css(".of-rival")) == ["Ann's ribbon, 400.0 km · 0 points"]
}

test "on a map that's wide but not high, the northern river's label is clear of the compass" {
  set_time_limit(120s)
  seed = List.filled_by(20, i => i).first_where(seed => {
    rivers = journey.rounds(seed)[2].rivers()
    rivers[0].length() > rivers[1].length()
  }) else panic("the northern river is sometimes the longer")

  tab = still_tab("/#record")
  tab.store(:local, "logbook", logbook_at(seed, 2))
  tab.visit(address_of(exact_link("Ann", seed)))
  guess_percent(tab, 100)
  expect tab.count(css(".compass")) == 1
  for height in 540..=640 by 20 {
    tab.resize(900, height)
    wait(100ms)
    expect_whole_and_clear(tab)
  }
}
