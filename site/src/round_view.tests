import test_tabs { BrowserTab, css, open_blank_tab, open_tab, wait }
import ./doodles { river_address, scribbled, straight }
import ./logbooks { logbook_at }
import ./playing { play_rounds, press_map }
import ./point { Bounds }
import ./reading { drawn, headline, measured, number, ribbon_pixels, river_pixels }
import ./tabs { still_tab }

with test_tabs

test "the verdict agrees with the river and the ribbon as they were drawn" {
  tab = still_tab()
  press_map(tab, Point { x: each(700.0, 1100.0), y: 480.0 })
  ratio = ribbon_pixels(tab) / river_pixels(tab)
  links = drawn(tab, ".current").size - 1
  percent = ((ratio - 1.0).abs() * 100.0).round().to_int_clamped(0, 999)
  tab.click("Pull it straight")
  expect headline(tab) == "{percent}% {if ratio < 1.0 { "short" } else { "too long" }}"
  expect tab.texts(css(".points strong")) == ["{max(0, 100 - 2 * percent)}"]
  expect tab.has_text(css(".caption"), "is {links / 10}.{links % 10} km long")
  expect tab.has_text(css(".river-name"), ", {links / 10}.{links % 10} km")
  expect tab.texts(css(".of-guess"))
    == ["Your ribbon, {(ratio * F64(links) / 10.0).to_fixed(1)} km"]
}

test "against the ribbon, the river keeps its length through the pull, and ends straight on it" {
  set_time_limit(120s)
  tab = open_tab("/")
  tab.resize(1280, 760)
  tab.set_frame_rate(5)
  tab.press("enter")
  press_map(tab, Point { x: 640.0, y: 480.0 })
  ratio = river_pixels(tab) / ribbon_pixels(tab)
  tab.click("Pull it straight")
  var pulling_frames = 0
  for _ in 0..18 {
    wait(400ms)
    expect (river_pixels(tab) / ribbon_pixels(tab)).is_near(ratio, 0.001)
    if headline(tab) == "Pulling, bend by bend…" { pulling_frames += 1 }
  }

  points = drawn(tab, ".current")
  expect pulling_frames >= 8 and tab.is_focused("Next river")
  expect tab.attribute(css(".ribbon"), "transform") == moved_to(points[0])
  expect points.all(point => point.y == points[0].y and point.x < 1280.0)
}

test "the ribbon's end follows the pointer until it's let go" {
  tab = still_tab()
  expect tab.is_disabled("Pull it straight") and tab.is_visible("Drag to stretch")
  tab.point_at(css(".stage"), 240.0, 480.0)
  tab.pointer_down()
  for x in [500.0, 1050.0, 900.0] {
    tab.point_at(css(".stage"), x, 450.0)
    expect (56.0 + ribbon_pixels(tab)).is_near(x, 2.0)
  }

  tab.pointer_up()
  tab.point_at(css(".stage"), 300.0, 450.0)
  expect (56.0 + ribbon_pixels(tab)).is_near(900.0, 2.0)
  expect tab.is_enabled("Pull it straight") and not tab.is_visible("Drag to stretch")
}

test "a drag that leaves the stage stops at the ribbon's limits" {
  tab = still_tab()
  tab.point_at(css(".stage"), 240.0, 480.0)
  tab.pointer_down()
  tab.point_at(css(".stage"), 1279.0, 620.0)
  expect tab.attribute("Your guess", "aria-valuetext") == "400.0 km"
  tab.point_at(css(".stage"), 1.0, -20.0)
  expect tab.attribute("Your guess", "aria-valuetext") == "0.1 km"
}

test "a second finger doesn't take the ribbon, and an interrupted touch doesn't hold on to it" {
  tab = open_blank_tab()
  tab.add_touch_screen()
  tab.set_reduced_motion(true)
  tab.resize(390, 800)
  tab.visit("/")
  tab.finger_down(css(".stage"), 200.0, 300.0)
  tab.finger_down(css(".stage"), 90.0, 300.0, finger: 2)
  expect (18.0 + ribbon_pixels(tab)).is_near(200.0, 2.0)
  tab.cancel_touch()
  tab.finger_down(css(".stage"), 120.0, 300.0)
  expect (18.0 + ribbon_pixels(tab)).is_near(120.0, 2.0)
}

test "the keys and the small buttons move the ribbon, and Enter pulls" {
  tab = still_tab()
  tab.press("enter")
  expect headline(tab).starts_with("How long is the")
  tab.press("right")
  start = number(tab.attribute("Your guess", "aria-valuenow"))
  tab.press("shift+right")
  tab.press("left")
  tab.click("A little more")
  tab.click("A little more")
  tab.click("A little less")
  expect number(tab.attribute("Your guess", "aria-valuenow")) == start + 100.0
  tab.press_in("Your guess", "enter")
  expect tab.is_focused("Next river")
}

test "a press skips an animation without guessing, and can't change an answer" {
  tab = open_tab("/")
  tab.resize(1280, 760)
  press_map(tab, Point { x: 900.0, y: 300.0 })
  expect tab.count(css(".pen")) == 0 and tab.is_disabled("Pull it straight")
  press_map(tab, Point { x: 900.0, y: 300.0 })
  tab.click("Pull it straight")
  answer = tab.texts(css(".of-guess"))
  press_map(tab, Point { x: 300.0, y: 300.0 })
  press_map(tab, Point { x: 300.0, y: 300.0 })
  tab.press_in("Your guess", "right")
  expect tab.is_visible("Next river") and answer.size == 1 and tab.texts(css(".of-guess")) == answer
}

fn flag_foot(tab: BrowserTab) -> Text { tab.attribute(css(".flag"), "transform") else "" }
fn moved_to(point: Point) -> Text { "translate({point.x.to_fixed(2)},{point.y.to_fixed(2)})" }

test "a flag stays on its place in the river, and is judged against the true middle" {
  tab = still_tab()
  tab.click("Flag")
  course = drawn(tab, ".current")
  (tenths, verdict, points) =
    each((4, "20% short of halfway", "60"), (5, "Spot on!", "100"), (7, "40% past halfway", "20"))
  link = (course.size - 1) * tenths / 10
  press_map(tab, course[link])
  expect flag_foot(tab) == moved_to(course[link])
  tab.click("Pull it straight")
  expect headline(tab) == verdict and tab.texts(css(".points strong")) == [points]

  straight = drawn(tab, ".current")
  expect flag_foot(tab) == moved_to(straight[link])
  expect tab.is_visible("Your flag, {link / 10}.{link % 10} km")
  expect tab.is_visible("Halfway, {(F64(course.size - 1) / 20.0).to_fixed(1)} km")
  expect tab.has_text(
    css(".caption"),
    "halfway is {(F64(course.size - 1) / 20.0).to_fixed(1)} km from",
  )
  expect ribbon_pixels(tab).is_near(straight[link].x - straight[0].x, 0.02)
  stake = number((tab.attribute(css(".stake"), "d") else "").cut(',').0.replace("M", ""))
  expect stake.is_near((straight[0].x + straight[straight.size - 1].x) / 2.0, 0.02)
}

test "a flag can't be nudged past the mouth" {
  tab = still_tab()
  tab.click("Flag")
  press_map(tab, Point { x: 1270.0, y: 300.0 })
  for _ in 0..3 { tab.press("shift+right") }
  expect flag_foot(tab) == moved_to(drawn(tab, ".current").last() else Point {})
}

test "the keys can plant a flag at the very middle of a 21 km scribble" {
  tab = still_tab(river_address(straight(210.0)))
  tab.click("Flag")
  tab.focus("Your guess")
  for _ in 0..10 { tab.press("right") }
  for _ in 0..5 { tab.press(".") }
  expect tab.attribute("Your guess", "aria-valuetext") == "50% east, 0% south"
  expect not told(tab).any(words => (words else "").contains("10.5"))
  tab.press("enter")
  expect tab.is_visible("Your flag, 10.5 km") and tab.texts(css(".points strong")) == ["100"]
}

test "comma and period move the ribbon by 100 m, as the page says, and don't pick a river" {
  tab = still_tab()
  expect tab.is_visible("Arrow keys move 1 km; comma and period, 100 m.")
  tab.press("right")
  start = number(tab.attribute("Your guess", "aria-valuenow"))
  for key in [".", ".", ".", ",", "ctrl+."] { tab.press(key) }
  expect number(tab.attribute("Your guess", "aria-valuenow")) == start + 2.0
  play_rounds(tab, 2)
  tab.press_in("Your guess", ".")
  expect tab.is_disabled("Pull them straight") and tab.count(css(".keys")) == 0
}

test "changing tools drops the guess, and pressing the same tool keeps it" {
  tab = still_tab()
  press_map(tab, Point { x: 700.0, y: 480.0 })
  tab.click("Ribbon")
  expect tab.is_enabled("Pull it straight")
  tab.click("Flag")
  expect tab.is_disabled("Pull it straight") and tab.count(css(".ribbon")) == 0
  expect headline(tab).starts_with("Where is halfway down the")
}

fn span(points: [Point]) -> F64 { Bounds.around(points).width() }

test "a pair is judged by the lengths that were drawn, and both are pulled from one line" {
  tab = still_tab()
  play_rounds(tab, 2)
  names = tab.texts(css(".segmented button"))
  two = [drawn(tab, ".stream-0 .current"), drawn(tab, ".stream-1 .current")]
  (picked, longer) = (each(0, 1), if measured(two[0]) > measured(two[1]) { 0 } else { 1 })
  press_map(tab, two[picked][two[picked].size / 2])
  expect tab.texts(css("[aria-pressed=true]")) == [names[picked]]
  expect drawn(tab, ".picked") == two[picked]

  tab.click("Pull them straight")
  percent =
    (100.0 - 100.0 * measured(two[picked]) / measured(two[longer])).round().to_int_clamped(0, 99)
  expect headline(tab)
    == "{if picked == longer { "Yes" } else { "No" }}, the {names[longer]} is longer"
  expect tab.texts(css(".points strong")) == ["{100 - 2 * percent}"]
  expect tab.has_text(css(".caption"), "Your pick was {percent}% short") == (picked != longer)
  expect tab.has_text(css(".caption"), "wider river was the shorter")
    == (span(two[longer]) < span(two[1 - longer]))

  (north, south) = (drawn(tab, ".stream-0 .current"), drawn(tab, ".stream-1 .current"))
  expect north[0].x == south[0].x
  expect (span(north) / span(south)).is_near(measured(two[0]) / measured(two[1]), 0.001)
}

test "a river of a pair can be picked by its name or with the arrows" {
  tab = still_tab()
  play_rounds(tab, 2)
  names = tab.texts(css(".segmented button"))
  expect tab.is_disabled("Pull them straight")
  tab.click(names[1])
  expect drawn(tab, ".picked") == drawn(tab, ".stream-1 .current")
  tab.press_in("Your guess", "up")
  expect tab.attribute("Your guess", "aria-valuetext") == names[0]
}

test "on a phone, there's land between the tightest bends of a pair" {
  tab = still_tab()
  tab.store(:local, "logbook", logbook_at(148, 8))
  (width, height) = each((390, 720), (667, 330))
  tab.resize(width, height)
  wait(100ms)
  for stream in [".stream-0", ".stream-1"] {
    (course, outline) = (drawn(tab, "{stream} .current"), drawn(tab, "{stream} .water"))
    banks = number(tab.attribute(css("{stream} .water"), "stroke-width"))

    // The outline goes down one side of the river and back up the other.
    widths =
      List.filled_by(course.size, i => outline[i].distance(outline[outline.size - 1 - i]) + banks)
    for one in 0..course.size by 4 {
      for other in one + 60..course.size by 4 {
        expect course[one].distance(course[other]) > (widths[one] + widths[other]) / 2.0
      }
    }
  }
}

test "a flag at the mouth doesn't tell a screen reader the river's length" {
  tab = still_tab()
  links = drawn(tab, ".current").size - 1
  tab.click("Flag")
  press_map(tab, Point { x: 1270.0, y: 300.0 })
  tab.press("shift+right")
  expect tab.attribute("Your guess", "aria-valuetext") != "{links / 10}.{links % 10} km"
  expect tab.attribute("Your guess", "aria-valuenow") != "{links}"
}

// All that the page says in words, to someone who reads it or hears it.
fn told(tab: BrowserTab) -> List<Text?> {
  slider =
    ["min", "max", "now", "text"].map(part => tab.attribute("Your guess", "aria-value{part}"))
  slider + [tab.texts(css("main")).join("")]
}

test "until the pull, the page says the same of two rivers that differ only in their length" {
  set_time_limit(120s)
  var heard = List<List<List<Text?>>>()
  for size in [150.0, 400.0] {
    tab = still_tab(river_address(scribbled([(0.0, 0.0), (size, 0.0), (size, size)])))
    var said = [told(tab)].list()
    tab.click("Flag")
    course = drawn(tab, ".current")
    for quarter in [1, 3, 4] {
      press_map(tab, course[(course.size - 1) * quarter / 4])
      said.push(told(tab))
    }

    expect said[1].has("50% east, 0% south") and said[2].has("100% east, 50% south")
    heard.push(said)
  }

  expect heard[0] == heard[1]
}

test "until the pull, a pick's value is the same whatever the pair" {
  key = each("up", "down")
  values = [1, 2].map(seed => {
    tab = still_tab()
    tab.store(:local, "logbook", logbook_at(seed, 2))
    tab.press_in("Your guess", key)
    told(tab)[..3].list()
  })

  expect values[0] == values[1]
}
