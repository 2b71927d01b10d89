// Helpers for page tests, which measure what's drawn without asking the page's own rules.
import json
import test_tabs { BrowserTab, css, open_blank_tab }
import ./logbook { Logbook }
import ./person { Name }
import ./point { Point }
import ./record { Sighting }
import ./score { Guess }

pub fn number(text: Str?) -> F64 { (text else "").to_float() else panic("that isn't a number") }

// The points of a path that's made of straight pieces.
pub fn drawn(tab: BrowserTab, selector: Str) -> List<Point> {
  path = tab.attribute(css(selector), "d") else ""
  path.replace("M", "").replace("Z", "").words().list().map(pair => {
    (x, y) = pair.cut(',')
    Point { x: number(x), y: number(y) }
  })
}

pub fn measured(points: [Point]) -> F64 {
  var total = 0.0
  for i in 1..points.size {
    total += (points[i].x - points[i - 1].x).hypot(points[i].y - points[i - 1].y)
  }

  total
}

pub fn river_pixels(tab: BrowserTab) -> F64 { measured(drawn(tab, ".current")) }
pub fn ribbon_pixels(tab: BrowserTab) -> F64 { number(tab.attribute(css(".silk"), "width")) }
pub fn headline(tab: BrowserTab) -> Text { tab.texts(css(".caption h2")).join("") }

// A tab in which nothing is animated, so that each step's result shows at once.
pub fn still_tab(address: Str = "/", browser: Str = "tab") -> BrowserTab {
  tab = open_blank_tab(browser: browser)
  tab.set_reduced_motion(true)
  tab.resize(1280, 760)
  tab.visit(address)
  tab
}

// The same, on a touch screen.
pub fn phone_tab(address: Str, width: Int, height: Int) -> BrowserTab {
  tab = open_blank_tab()
  tab.add_touch_screen()
  tab.set_reduced_motion(true)
  tab.resize(width, height)
  tab.visit(address)
  tab
}

pub fn press_map(tab: BrowserTab, at: Point) {
  tab.point_at(css(".stage"), at.x, at.y)
  tab.pointer_down()
  tab.pointer_up()
}

// Makes some guess or other, and pulls.
pub fn guess_anything(tab: BrowserTab) {
  press_map(tab, Point { x: 800.0, y: 200.0 })
  tab.press("enter")
}

// Plays on until the round that's this many after the present one.
pub fn play_rounds(tab: BrowserTab, count: Int) {
  for _ in 0..count {
    guess_anything(tab)
    tab.press("enter")
  }
}

pub fn add_player(tab: BrowserTab, name: Str) {
  tab.click(css(".player"))
  tab.type(css("dialog input"), name)
  tab.click("Add player")
}

pub fn saved_book(tab: BrowserTab) -> Logbook {
  json.try_decode<Logbook>(tab.stored(:local, "logbook") else "") else panic("none is saved")
}

pub fn saved_sightings(tab: BrowserTab) -> List<Sighting> { saved_book(tab).player().sightings }

// A logbook in which this many others have each scored 80 on a scribble that's new to the player.
pub fn logbook_after_visits(id: Str, others: Int) -> Text {
  var book = Logbook(1)
  for other in 1..=others {
    name = Name.of("Player {other}") else panic("that's too long a name")
    book.join(name, other)
    book.visit(name, id, Guess { kind: :ribbon, given: 900, actual: 1000 }, 0)
  }

  book.choose("You")
  json.encode(book)
}

// A logbook whose player has got this many rounds into a journey.
pub fn logbook_at(seed: Int, round: Int) -> Text {
  var book = Logbook(seed)
  for played in 0..round {
    book.answer("You", :on_play, seed, played, Guess { kind: :flag, given: 500, actual: 1000 }, 0)
    book.go_on("You", :on_play, seed)
  }

  json.encode(book)
}

// The address in the box, as another tab would visit it.
pub fn match_link(tab: BrowserTab) -> Text { "/#{tab.value("Your match link").cut('#').1 else ""}" }

pub fn give_name(tab: BrowserTab, name: Str) {
  tab.type("Your name", name)
  tab.click("Get my link")
}

// Guesses this percentage of the right answer with the keys, or picks the longer river, and pulls.
pub fn guess_percent(tab: BrowserTab, percent: Int) {
  links = drawn(tab, ".stream-0 .current").size - 1
  if tab.count(css(".stream-1")) == 1 {
    tab.press(if links >= drawn(tab, ".stream-1 .current").size { "up" } else { "down" })
    tab.press("enter")
  } else if headline(tab).starts_with("Where is halfway") {
    guess_links(tab, (links * percent + 100) / 200)
  } else {
    guess_links(tab, (links * percent + 50) / 100)
  }
}

// Stretches the ribbon to this many links, or plants the flag that far from the source, and pulls.
pub fn guess_links(tab: BrowserTab, links: Int) {
  tab.press_in("Your guess", "right")
  var at = if headline(tab).starts_with("Where is halfway") {
    10
  } else {
    number(tab.attribute("Your guess", "aria-valuenow")).to_int_clamped(1, 4000)
  }

  for (step, more, less) in [
    (100, "shift+right", "shift+left"), (10, "right", "left"), (1, ".", ","),
  ] {
    while (links - at).abs() >= step {
      tab.press(if links > at { more } else { less })
      at += if links > at { step } else { -step }
    }
  }

  tab.press("enter")
}

// Each row of the standings, as its place, its player and their total.
pub fn standing_rows(tab: BrowserTab) -> List<Text> {
  (places, totals) = (tab.texts(css(".place")), tab.texts(css(".total")))
  names = tab.texts(css(".who"))
  List.filled_by(names.size, i => "{places.get(i) else "-"} {names[i]} {totals[i]}")
}

// The titles of the matches on Record, from the top.
pub fn listed(tab: BrowserTab) -> List<Text> { tab.texts(css(".matches strong")) }

pub fn remove_match(tab: BrowserTab, title: Str) {
  tab.click("Remove: {title}")
  tab.click(css("dialog button", text: "Remove"))
}

pub fn choose_player(tab: BrowserTab, name: Str) {
  tab.click(css(".player"))
  tab.click(css(".choice", text: name))
}
