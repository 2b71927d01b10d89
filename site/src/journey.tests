fn pairs(journey: [Round]) -> List<Pair> {
  journey.filter_map(round => if round is :pair(pair) { some(pair) } else { none })
}

// This measures the drawn points, and doesn't use the pair's own idea of which is wider.
fn is_wider_shorter(pair: Pair) -> Bool {
  [a, b] = pair.rivers() else panic("a pair has two rivers")
  (width(a) > width(b)) == (a.course.points.size < b.course.points.size)
}

fn width(river: River) -> F64 {
  xs = river.course.points.map(point => point.x)
  (xs.max() else 0.0) - (xs.min() else 0.0)
}

test "in each journey, the wider river is the shorter in one or two of the three pairs" {
  found = pairs(rounds(each(0..8)))
  expect found.size == 3
  expect 1 <= found.count(is_wider_shorter) <= 2
}

test "each journey offers the ribbon for two gentle rivers and two tight ones" {
  journey = rounds(each(0..4))
  for curl in [Curl.gentle, Curl.tight] {
    expect journey.count(round => round is :single(river, :ribbon) and river.curl() == curl) == 2
  }
}

test "the longer river of a pair is sometimes the northern one, and sometimes the southern" {
  var rng = random.new(5)
  northern = List
    .filled_by(12, _ => make_pair(true, edit rng).rivers())
    .count(two => two[0].length() > two[1].length())
  expect 0 < northern < 12
}
