import test_tabs { BrowserTab, css, open_blank_tab, open_tab, wait }
import ./banks { smallest_stage }
import ./doodles { doodle, one_spur, river_address, scribbled, through_km, two_spurs, zigzag }
import ./logbooks { logbook_after_visits }
import ./pad { Pad }
import ./playing { add_player, choose_player, guess_anything, guess_links, play_rounds }
import ./reading { drawn, headline, measured, number, saved_sightings }
import ./tabs { still_tab }

with test_tabs

fn draw(tab: BrowserTab, corners: [(F64, F64)]) {
  for i, corner in corners {
    tab.point_at(css(".pad"), corner.0, corner.1)
    if i == 0 { tab.pointer_down() }
  }

  tab.pointer_up()
}

fn draw_line(tab: BrowserTab, path: [Point]) { draw(tab, path.map(point => (point.x, point.y))) }

// It's 300 links east, 200 south and 103 west, of which 600 make whole strides.
const three_sides: List<(F64, F64)> = [
  (100.0, 100.0), (400.0, 100.0), (400.0, 300.0), (297.0, 300.0),
]

test "a friend who opens the link gets the river that was drawn" {
  tab = still_tab("/#scribble")
  draw(tab, three_sides)
  expect number(tab.value(css("progress"))).is_near(3000.0 - 603.0, 4.0)
  tab.type("Its name", "The Grand Détour")
  tab.click("Copy link")
  link = tab.value("Its link")
  expect tab.copied() == link
    and link.starts_with("http")
    and tab.is_visible("Copied. Send it to a friend.")

  friend = still_tab("/#{link.cut('#').1 else ""}", browser: "friend")
  expect headline(friend) == "How long is the Grand Détour?"
  course = drawn(friend, ".current")
  scale = measured(course) / 600.0
  expect ((course[course.size - 1] - course[0]) / scale).distance(Point { x: 197.0, y: 200.0 })
    < 6.0
  guess_anything(friend)
  expect friend.has_text(
    css(".caption"),
    "The Grand Détour is 60.0 km long, which is 2.0 times its span.",
  )
}

test "a line straight down the sheet is given its length, and no multiple of its span" {
  (east, words) = each(
    (0.0, "The Scribble is 40.0 km long."),
    (40.0, "The Scribble is 40.0 km long, which is 10.2 times its span."),
  )
  tab = still_tab("/#scribble")
  draw(tab, [(300.0, 20.0), (300.0 + east, 421.5)])
  tab.click("Try it yourself")
  guess_anything(tab)
  expect tab.texts(css(".caption p")) == [words]
}

test "a flag on a line straight down the sheet is judged against half of its length" {
  tab = still_tab("/#scribble")
  draw(tab, [(300.0, 20.0), (300.0, 421.5)])
  tab.click("Try it yourself")
  tab.click("Flag")
  guess_links(tab, 180)
  expect headline(tab) == "10% short of halfway" and tab.texts(css(".points strong")) == ["80"]
  expect tab.texts(css(".caption p"))
    == ["The Scribble is 40.0 km long, so halfway is 20.0 km from its source."]
}

test "each player gets one guess at a scribble, which goes in their record" {
  tab = still_tab("/#scribble")
  draw(tab, three_sides)
  tab.click("Try it yourself")
  guess_anything(tab)
  (verdict, points) = (headline(tab), tab.texts(css(".points strong")))
  [seen] = saved_sightings(tab) else panic("it should have one ribbon")

  // The line turns through two right angles.
  expect seen.actual == 600 and (seen.turning - 180).abs() <= 5
  tab.click("Scribble a river")
  tab.type("Its name", "Disguise")
  tab.click("Try it yourself")
  expect headline(tab) == verdict
  add_player(tab, "Bo")
  expect headline(tab) == "How long is the Disguise?"
  expect tab.texts(css(".cartouche")) == ["A scribbled river · You scored {points[0]}"]
  tab.click("Record")
  expect tab.texts(css("tbody td:nth-child(2)")) == ["1", "0"]
  choose_player(tab, "You")
  expect tab.has_text(css("hgroup"), "So far there are 1 and 0.")
}

test "a guess at a scribble is still final after another scribble, a new journey and a reload" {
  set_time_limit(120s)
  tab = still_tab()
  var played = List<(Text, Text)>()
  for corners in [three_sides[..], three_sides[..2]] {
    tab.click("Scribble")
    draw(tab, corners)
    address = "/#{tab.value("Its link").cut('#').1 else ""}"
    tab.click("Try it yourself")
    guess_anything(tab)
    played.push((address, headline(tab)))
  }

  tab.click("Play")
  play_rounds(tab, 10)
  tab.click("Set out again")
  tab.reload()
  for (address, verdict) in played {
    tab.visit(address)
    expect headline(tab) == verdict and tab.is_visible("Scribble a river")
  }
}

test "a tab that missed a change of player doesn't put its ribbon in the new player's record" {
  tab = still_tab("/#scribble")
  add_player(tab, "Bo")
  bos_turn = tab.stored(:local, "logbook")
  choose_player(tab, "You")
  draw(tab, three_sides)
  tab.click("Try it yourself")
  tab.store(:local, "logbook", bos_turn, is_heard: false)
  guess_anything(tab)
  expect tab.is_visible("Playing as Bo") and headline(tab) == "How long is the Scribble?"
  tab.click("Record")
  expect tab.texts(css("tbody td:nth-child(2)")) == ["0", "0"]
}

fn is_in_diamond(tab: BrowserTab, end: Point?) -> Bool {
  place = end else return false
  tab.attribute(css(".diamond"), "transform") == "translate({paths.spot(place)})"
}

test "a ring gets no link until it's carried on to a clear mouth" {
  tab = still_tab("/#scribble")
  draw(tab, [(100.0, 100.0), (200.0, 100.0), (200.0, 200.0), (100.0, 200.0)])
  expect tab.is_visible("Copy link")
  draw(tab, [(100.0, 200.0), (100.0, 102.0)])
  expect tab.has_text(css(".alert"), "Its source") and not tab.is_visible("Copy link")
  tab.click("Clear")
  draw(tab, [(50.0, 100.0), (200.0, 100.0), (200.0, 200.0), (100.0, 200.0), (100.0, 102.0)])
  expect tab.has_text(css(".alert"), "Its mouth") and tab.has_text(css(".alert"), "Carry on")
  expect is_in_diamond(tab, drawn(tab, ".line").last())
  draw(tab, [(100.0, 102.0), (100.0, 30.0)])
  expect tab.is_visible("Copy link") and tab.count(css(".source")) == 1
  expect tab.count(css(".diamond")) == 0
}

const over_its_source: List<(F64, F64)> = [
  (20.0, 20.0), (40.0, 20.0), (40.0, 35.0), (20.0, 35.0), (20.0, 5.0),
]

test "a line that runs over its own source isn't told to carry on" {
  tab = still_tab("/#scribble")
  draw_line(tab, through_km(over_its_source))
  [words] = tab.texts(css(".alert")) else panic("it should be refused")
  expect not words.lower_ascii().contains("carry on") and not tab.is_visible("Copy link")
  expect words.contains("source") and not words.contains("mouth")
  expect is_in_diamond(tab, drawn(tab, ".line").first()) and not tab.is_visible("Cut back")
}

test "a brook that carrying on can't mend is told both of its flaws" {
  tab = still_tab("/#scribble")
  draw(tab, [(100.0, 100.0), (140.0, 100.0), (140.0, 140.0), (100.0, 140.0), (100.0, 80.0)])
  expect tab.has_text(css(".alert"), "Its source") and tab.has_text(css(".alert"), "only a brook")
  expect not tab.has_text(css(".alert"), "Carry on")
}

fn is_told_to_carry_on(pad: Pad) -> Bool {
  flaw = Scribble.traced("Test", pad.path).flaw() else return false
  advice(flaw, pad.ink_left()).contains("Carry on")
}

// It tries a straight stroke and a bent one in each of many directions, on a sheet with no edges.
fn gets_link_by_carrying_on(pad: Pad) -> Bool {
  for way in 0..24 {
    for (length, turn) in [(35.0, 0.0), (210.0, 0.0), (25.0, 90.0), (25.0, -90.0)] {
      var longer = copy pad
      end = copy pad.path[pad.path.size - 1]
      longer.step_to(end + Point.at_angle(F64(way * 15).to_radians()) * length)
      if turn != 0.0 {
        for step in 0..20 {
          longer.step_to(longer.ahead(if step == 0 { turn } else { 0.0 }) else end)
        }
      }

      if Scribble.traced("Test", longer.path).flaw() is none { return true }
    }
  }

  false
}

test "whenever the page says to carry on, that can lead to a link" {
  set_time_limit(120s)

  // This one's ink runs out just as it reaches its own side.
  out_of_ink = through_km([
    (1.0, 1.0), (65.0, 1.0), (65.0, 10.0), (1.0, 10.0), (1.0, 20.0), (65.0, 20.0), (65.0, 40.0),
    (16.0, 40.0), (16.0, 20.0),
  ])

  var lines: List<List<Point>> = [out_of_ink], advised = 0
  for seed in 0..150 { lines.extend([doodle(seed), doodle(seed)[..45].list()]) }
  for line in lines {
    if not is_told_to_carry_on(Pad(line)) { continue }
    advised += 1
    expect gets_link_by_carrying_on(Pad(line))
  }

  expect advised > 100
}

test "a hairpin that would be drawn as a T with three ends gets no link" {
  tab = still_tab("/#scribble")
  draw(tab, [(100.0, 200.0), (500.0, 200.0), (500.0, 204.0), (300.0, 204.0), (300.0, 350.0)])
  expect tab.has_text(css(".alert"), "would seem to fork") and not tab.is_visible("Copy link")
}

// Both marks run the length of a spur that points north, and stray less than 1 km from it.
fn marks_only_spur(tab: BrowserTab, tip: Point, length: F64) -> Bool {
  [".earlier", ".later"].all(mark => {
    points = drawn(tab, mark)
    measured(points).is_near(length, 10.0) and points.all(point => {
      (point.x - tip.x).abs() < 10.0 and tip.y - 1.0 < point.y < tip.y + length + 1.0
    })
  })
}

test "the sheet marks the first spur that was drawn, and nothing else" {
  (line, tip) =
    each((one_spur(), Point { x: 500.0, y: 40.0 }), (two_spurs(), Point { x: 150.0, y: 140.0 }))
  tab = still_tab("/#scribble")
  draw_line(tab, line)
  expect tab.has_text(css(".alert"), "would seem to fork") and not tab.is_visible("Copy link")
  expect marks_only_spur(tab, tip, 60.0) and tab.count(css(".reach, .diamond")) == 2
}

fn ring(tab: BrowserTab) -> Point {
  Point {
    x: number(tab.attribute(css(".ring"), "cx")),
    y: number(tab.attribute(css(".ring"), "cy")),
  }
}

test "Cut back takes off a spur's far side, can be undone, and outlasts a reload" {
  tab = still_tab("/#scribble")
  draw_line(tab, one_spur())
  (whole, tip) = (drawn(tab, ".line"), Point { x: 500.0, y: 40.0 })
  tab.click("Cut back")
  cut = drawn(tab, ".line")
  expect cut.size == 5 and cut[..4] == whole[..4] and cut[4].distance(tip) < 30.0
  expect ring(tab).distance(cut[4]) < 0.01 and tab.count(css(".reach, .alert")) == 0
  link = tab.value("Its link")

  tab.click("Undo")
  expect drawn(tab, ".line") == whole and marks_only_spur(tab, tip, 60.0)
  expect tab.has_text(css(".alert"), "would seem to fork") and not tab.is_visible("Copy link")

  tab.click("Cut back")
  tab.reload()
  expect drawn(tab, ".line") == cut and tab.value("Its link") == link
  tab.click("Try it yourself")
  expect 760 <= drawn(tab, ".current").size - 1 <= 800
}

test "Cut back works by keyboard, and what's left may be a brook to carry on" {
  tab = still_tab("/#scribble")
  draw_line(tab, two_spurs())
  tab.focus("Its name")
  tab.press("tab")
  expect tab.is_focused("Cut back")
  tab.press("enter")
  end = ring(tab)
  expect end.distance(Point { x: 150.0, y: 140.0 }) < 30.0
  expect tab.has_text(css(".alert"), "only a brook") and not tab.is_visible("Cut back")
  tab.press("up")
  expect ring(tab).distance(end - Point { y: 10.0 }) < 0.1
}

// Its two reaches are level, and the second is `apart` links south of the first.
fn hairpin(apart: Int, tail: F64) -> Scribble {
  y = F64(apart)
  corners = [(0.0, 0.0), (400.0, 0.0), (400.0, y), (200.0, y), (200.0, tail)]
  scribbled(corners, name: "Pin")
}

test "the narrowest hairpin that gets a link has land between its reaches, even on a small phone" {
  set_time_limit(120s)
  tail = each(150.0, 430.0)
  narrowest =
    List.filled_by(30, apart => hairpin(apart, tail)).first_where(pin => pin.flaw() is none)
  tab = still_tab(river_address(narrowest else panic("none gets a link")))
  for (width, height) in [(320, 640), (800, 380), (1280, 760)] {
    tab.resize(width, height)
    wait(100ms)
    stage = tab.bounding_box(css(".stage"))
    expect stage.width >= smallest_stage.width and stage.height >= smallest_stage.height

    // The outline goes down one side of the river and back up the other.
    outline = drawn(tab, ".water")
    upper = max(outline[300].y, outline[outline.size - 301].y)
    lower = min(outline[510].y, outline[outline.size - 511].y)
    expect lower - upper > number(tab.attribute(css(".water"), "stroke-width")) > 0.0
  }
}

test "a plain zigzag gets a link, and has land between its sides on a small phone" {
  tab = still_tab("/#scribble")
  draw_line(tab, zigzag(5.0))
  tab.click("Try it yourself")
  tab.resize(320, 568)
  wait(100ms)
  (course, outline) = (drawn(tab, ".current"), drawn(tab, ".water"))
  banks = number(tab.attribute(css(".water"), "stroke-width"))
  widest = outline[course.size - 1].distance(outline[course.size]) + banks

  // The sides have parted 3 km from each corner.
  for corner in 1..10 {
    link = (course.size - 1) * corner / 10
    expect course[link + 30..].all(later => course[link - 30].distance(later) > widest)
  }
}

test "a link that would seem to fork doesn't play, wherever it was made" {
  tab = open_tab(river_address(hairpin(4, 150.0)))
  expect tab.is_visible("This river has run dry") and tab.has_text(css("hgroup"), "seem to fork")
}

test "a second finger draws nothing, and an interrupted stroke is kept" {
  tab = open_blank_tab()
  tab.add_touch_screen()
  tab.resize(390, 800)
  tab.visit("/#scribble")
  tab.finger_down(css(".pad"), 40.0, 50.0)
  tab.finger_down(css(".pad"), 40.0, 300.0, finger: 2)
  tab.finger_move(css(".pad"), 200.0, 300.0, finger: 2)
  tab.finger_move(css(".pad"), 340.0, 50.0)
  tab.cancel_touch()
  expect measured(drawn(tab, ".line")).is_near(300.0, 2.0) and tab.is_visible("Copy link")
}

test "a damaged link says so" {
  tab = open_tab(each("/#river=", "/#river=VGVzdA.AAAA.12345678"))
  expect tab.is_visible("This river has run dry")
}

test "the other players' scores don't hide the source of the river that's to be guessed" {
  scribble = hairpin(30, 400.0)
  tab = still_tab(river_address(scribble))
  tab.store(:local, "logbook", logbook_after_visits(scribble.id(), 6))
  tab.resize(360, 640)
  wait(100ms)
  expect tab.has_text(css(".cartouche"), "Player 6 scored 80")
  expect not tab.bounding_box(css(".cartouche")).overlaps(tab.bounding_box(css(".source")))
}

test "carrying on from the back of the ring adds no hidden length" {
  tab = still_tab("/#scribble")
  draw(tab, [(50.0, 100.0), (300.0, 100.0)])
  draw(tab, [(286.0, 100.0), (288.0, 100.0), (295.0, 100.0), (310.0, 100.0), (502.0, 100.0)])
  tab.click("Try it yourself")
  guess_anything(tab)
  expect tab.has_text(css(".caption"), "is 45.0 km long")
}

test "a scribble isn't lost for good by missing the ring" {
  tab = still_tab("/#scribble")
  draw(tab, three_sides)
  link = tab.value("Its link")
  draw(tab, [(270.0, 300.0), (200.0, 300.0)])
  expect tab.has_text(css(".alert"), "only a brook")
  tab.click("Undo")
  expect tab.value("Its link") == link
}

test "a scribble and its name outlast a reload" {
  tab = still_tab("/#scribble")
  draw(tab, three_sides)
  tab.type("Its name", "Hook")
  link = tab.value("Its link")
  tab.reload()
  expect tab.value("Its link") == link
}

type Change = start_over | carry_on | clear | draw_in_another_tab

test "whatever changes the sheet can be undone, and what's on it outlasts the tab" {
  set_time_limit(120s)
  tab = still_tab("/#scribble")
  draw(tab, three_sides)
  line = drawn(tab, ".line")
  stray = [(50.0, 50.0), (600.0, 50.0)]
  for change in Change.all {
    match change {
      :start_over => draw(tab, stray)
      :carry_on => draw(tab, [(297.0, 300.0), (400.0, 300.0)])
      :clear => tab.click("Clear")
      :draw_in_another_tab => draw(still_tab("/#scribble"), stray)
    }

    expect tab.count(css(".line")) == 0 or drawn(tab, ".line") != line
    wait(1s)
    tab.click("Undo")
    expect drawn(tab, ".line") == line
  }

  // The line would run off the narrow sheet that a small window starts with.
  sheet = tab.attribute(css(".pad"), "viewBox")
  tab.close()
  later = open_blank_tab()
  later.resize(390, 800)
  later.visit("/#scribble")
  expect drawn(later, ".line") == line and later.attribute(css(".pad"), "viewBox") == sheet
}

test "a tab that was on another screen has the newest scribble" {
  first = still_tab()
  second = still_tab("/#scribble")
  draw(second, three_sides)
  first.click("Scribble")
  expect first.value("Its link") == second.value("Its link")
}

test "a river can be scribbled with the arrow keys" {
  set_time_limit(120s)
  tab = still_tab("/#scribble")
  tab.focus(css(".pad"))
  for (key, times) in [("up", 16), ("right", 6), ("up", 10), ("left", 6), ("up", 3)] {
    for _ in 0..times { tab.press(key) }
  }

  // It goes east, turns a right angle to the south, and turns back to the east.
  line = drawn(tab, ".line")
  expect line.size == 42 and measured(line).is_near(410.0, 0.2)
  for (step, east, south) in [(10, 10.0, 0.0), (25, 0.0, 10.0), (40, 10.0, 0.0)] {
    expect (line[step + 1] - line[step]).distance(Point { x: east, y: south }) < 0.02
  }

  tab.press_in("Undo", "enter")
  tab.reload()
  expect drawn(tab, ".line") == line[..41] and tab.is_visible("Copy link")
}

test "a tab that missed a scribble doesn't lose it by saving its own" {
  tab = still_tab("/#scribble")
  draw(tab, three_sides)
  (line, saved) = (drawn(tab, ".line"), tab.stored(:local, "scribble"))
  tab.click("Clear")
  tab.reload()
  tab.store(:local, "scribble", saved, is_heard: false)
  if each(true, false) {
    tab.type("Its name", "Hook")
  } else {
    draw(tab, [(50.0, 50.0), (600.0, 50.0)])
    tab.click("Undo")
  }

  tab.reload()
  expect drawn(tab, ".line") == line
}

test "a scribble can be drawn, named and undone when nothing can be saved" {
  tab = still_tab("/#scribble")
  draw(tab, three_sides[..2])
  tab.set_storage_full(true)
  draw(tab, three_sides[1..3])
  draw(tab, three_sides[2..])
  tab.type("Its name", "Hook")
  tab.click("Undo")
  expect measured(drawn(tab, ".line")).is_near(500.0, 2.0) and tab.value("Its name") == "Hook"
}
