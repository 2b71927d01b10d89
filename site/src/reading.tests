// Helpers for page tests, which measure what's drawn without asking the page's own rules.
import test_tabs { BrowserTab, css }
import ./point { Point }

pub fn number(text: Str?) -> F64 { (text else "").to_float() else panic("that isn't a number") }

// The points of a path that's made of straight pieces.
pub fn drawn(tab: BrowserTab, selector: Str) -> List<Point> {
  path = tab.attribute(css(selector), "d") else ""
  path.replace("M", "").words().list().map(pair => {
    (x, y) = pair.cut(',')
    Point { x: number(x), y: number(y) }
  })
}

pub fn measured(points: [Point]) -> F64 {
  var total = 0.0
  for i in 1..points.size {
    total += (points[i].x - points[i - 1].x).hypot(points[i].y - points[i - 1].y)
  }

  total
}
