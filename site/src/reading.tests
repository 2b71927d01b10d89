// Helpers for page tests, which measure what's drawn without asking the page's own rules.
import json
import test_tabs { BrowserTab, css, open_blank_tab }
import ./logbook { Logbook }
import ./person { Name }
import ./point { Point }
import ./record { Sighting }
import ./score { Guess }

pub fn number(text: Str?) -> F64 { (text else "").to_float() else panic("that isn't a number") }

// The points of a path that's made of straight pieces.
pub fn drawn(tab: BrowserTab, selector: Str) -> List<Point> {
  path = tab.attribute(css(selector), "d") else ""
  path.replace("M", "").replace("Z", "").words().list().map(pair => {
    (x, y) = pair.cut(',')
    Point { x: number(x), y: number(y) }
  })
}

pub fn measured(points: [Point]) -> F64 {
  var total = 0.0
  for i in 1..points.size {
    total += (points[i].x - points[i - 1].x).hypot(points[i].y - points[i - 1].y)
  }

  total
}

pub fn river_pixels(tab: BrowserTab) -> F64 { measured(drawn(tab, ".current")) }
pub fn ribbon_pixels(tab: BrowserTab) -> F64 { number(tab.attribute(css(".silk"), "width")) }
pub fn headline(tab: BrowserTab) -> Text { tab.texts(css(".caption h2")).join("") }

// A tab in which nothing is animated, so that each step's result shows at once.
pub fn still_tab(address: Str = "/", browser: Str = "tab") -> BrowserTab {
  tab = open_blank_tab(browser: browser)
  tab.set_reduced_motion(true)
  tab.resize(1280, 760)
  tab.visit(address)
  tab
}

pub fn press_map(tab: BrowserTab, at: Point) {
  tab.point_at(css(".stage"), at.x, at.y)
  tab.pointer_down()
  tab.pointer_up()
}

// Makes some guess or other, and pulls.
pub fn guess_anything(tab: BrowserTab) {
  press_map(tab, Point { x: 800.0, y: 200.0 })
  tab.press("enter")
}

// Plays on until the round that's this many after the present one.
pub fn play_rounds(tab: BrowserTab, count: Int) {
  for _ in 0..count {
    guess_anything(tab)
    tab.press("enter")
  }
}

pub fn add_player(tab: BrowserTab, name: Str) {
  tab.click(css(".player"))
  tab.type(css("dialog input"), name)
  tab.click("Add player")
}

pub fn saved_sightings(tab: BrowserTab) -> List<Sighting> {
  book = json.try_decode<Logbook>(tab.stored(:local, "logbook") else "") else panic("none is saved")
  book.player().sightings
}

// A logbook in which this many others have each scored 80 on a scribble that's new to the player.
pub fn logbook_after_visits(id: Str, others: Int) -> Text {
  var book = Logbook(1)
  for other in 1..=others {
    name = Name.of("Player {other}") else panic("that's too long a name")
    book.join(name, other)
    book.visit(name, id, Guess { kind: :ribbon, given: 900, actual: 1000 }, 0)
  }

  book.choose("You")
  json.encode(book)
}

// A logbook whose player has got this many rounds into a journey.
pub fn logbook_at(seed: Int, round: Int) -> Text {
  var book = Logbook(seed)
  for played in 0..round {
    book.answer("You", seed, played, Guess { kind: :flag, given: 500, actual: 1000 }, 0)
    book.go_on("You")
  }

  json.encode(book)
}

// The address in the box, as another tab would visit it.
pub fn match_link(tab: BrowserTab) -> Text { "/#{tab.value("Your match link").cut('#').1 else ""}" }

pub fn give_name(tab: BrowserTab, name: Str) {
  tab.type("Your name", name)
  tab.click("Get my link")
}
