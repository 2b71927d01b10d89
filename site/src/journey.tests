fn pairs(journey: [Round]) -> List<Pair> {
  journey.filter_map(round => if round is :pair(pair) { some(pair) } else { none })
}

// This measures the drawn points, and doesn't use the pair's own idea of which is wider.
fn is_wider_shorter(pair: Pair) -> Bool {
  [a, b] = pair.rivers() else panic("a pair has two rivers")
  (width(a) > width(b)) == (a.course.points.size < b.course.points.size)
}

fn width(river: River) -> F64 {
  xs = river.course.points.map(point => point.x)
  (xs.max() else 0.0) - (xs.min() else 0.0)
}

test "in each journey, the wider river is the shorter in one or two of the three pairs" {
  found = pairs(rounds(each(0..8)))
  expect found.size == 3
  expect 1 <= found.count(is_wider_shorter) <= 2
}

test "each journey offers the ribbon for two gentle rivers and two tight ones" {
  journey = rounds(each(0..4))
  for curl in [Curl.gentle, Curl.tight] {
    expect journey.count(round => round is :single(river, :ribbon) and river.curl() == curl) == 2
  }
}

test "the longer river of a pair is sometimes the northern one, and sometimes the southern" {
  var rng = random.new(5)
  northern = List
    .filled_by(12, _ => make_pair(true, edit rng).rivers())
    .count(two => two[0].length() > two[1].length())
  expect 0 < northern < 12
}

// Links and logbooks only hold a journey's seed, so its rivers must never change.
test "seed 25 has the rivers that it has always had" {
  told = rounds(25).map(round => {
    round.rivers().map(river => "{river.name} {river.length()}").join(" north of ")
  })

  expect told == [
    "Ellenne 1186",
    "Ellaby 1205",
    "Glenona 1133 north of Yellumel 961",
    "Melledale 1471",
    "Ebow 1701",
    "Meldawell 1045 north of Gullawell 909",
    "Fellen 979",
    "Ebely 1632",
    "Fellaby 1101 north of Dunade 1409",
    "Ellely 1794",
  ]
}
