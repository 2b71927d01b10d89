// Helpers that read what a page shows and saves. They measure it without asking its own rules.
import json
import test_tabs { BrowserTab, css }
import ./logbook { Logbook }
import ./point { Point }
import ./record { Sighting }

pub fn number(text: Str?) -> F64 { (text else "").to_float() else panic("that isn't a number") }

// The points of a path that's made of straight pieces.
pub fn drawn(tab: BrowserTab, selector: Str) -> List<Point> {
  path = tab.attribute(css(selector), "d") else ""
  path.replace("M", "").replace("Z", "").words().list().map(pair => {
    (x, y) = pair.cut(',')
    Point { x: number(x), y: number(y) }
  })
}

pub fn measured(points: [Point]) -> F64 {
  var total = 0.0
  for i in 1..points.size {
    total += (points[i].x - points[i - 1].x).hypot(points[i].y - points[i - 1].y)
  }

  total
}

pub fn river_pixels(tab: BrowserTab) -> F64 { measured(drawn(tab, ".current")) }
pub fn ribbon_pixels(tab: BrowserTab) -> F64 { number(tab.attribute(css(".silk"), "width")) }
pub fn headline(tab: BrowserTab) -> Text { tab.texts(css(".caption h2")).join("") }

pub fn saved_book(tab: BrowserTab) -> Logbook {
  json.try_decode<Logbook>(tab.stored(:local, "logbook") else "") else panic("none is saved")
}

pub fn saved_sightings(tab: BrowserTab) -> List<Sighting> { saved_book(tab).player().sightings }

// The address in the box, as another tab would visit it.
pub fn match_link(tab: BrowserTab) -> Text { "/#{tab.value("Your match link").cut('#').1 else ""}" }

// Each row of the standings, as its place, its player and their total.
pub fn standing_rows(tab: BrowserTab) -> List<Text> {
  (places, totals) = (tab.texts(css(".place")), tab.texts(css(".total")))
  names = tab.texts(css(".who"))
  List.filled_by(names.size, i => "{places.get(i) else "-"} {names[i]} {totals[i]}")
}

// The titles of the matches on Record, from the top.
pub fn listed(tab: BrowserTab) -> List<Text> { tab.texts(css(".matches strong")) }
