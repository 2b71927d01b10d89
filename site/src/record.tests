fn gentle(given: Length) -> Sighting { Sighting { turning: 700, given, actual: 1000 } }
fn tight(given: Length) -> Sighting { Sighting { turning: 3000, given, actual: 1500 } }

test "tight rivers at 72% against gentle ones at 90% are shortened by a fifth" {
  winding = Sighting { turning: 1500, given: 10, actual: 1000 }
  sightings = [gentle(880), tight(1050), winding, gentle(920), tight(1110)]
  expect typical_share(sightings, :gentle) == 9000 and typical_share(sightings, :tight) == 7200
  expect shortening(sightings) == 20
}

test "curls can lengthen a river too" {
  expect shortening([gentle(1000), gentle(1000), tight(1650), tight(1650)]) == -10
}

test "one wild guess doesn't move the record" {
  expect typical_share([gentle(910), gentle(4000), gentle(890)], :gentle) == 9100
}

test "there's no figure until there are two ribbons of each kind" {
  expect shortening([]) is none
  expect shortening([gentle(900), gentle(900), tight(900)]) is none
  expect shortening([gentle(900), tight(900), tight(900)]) is none
}

test "a steady eye isn't blamed for ribbons that were rounded to whole links" {
  // Each is the nearest ribbon to a third of its river.
  sightings = [(700, 300, 901), (700, 301, 904), (3000, 303, 908), (3000, 306, 917)].map(
    ((turning, given, actual)) => Sighting { turning, given, actual }
  )
  expect Set.of(sightings.map(sighting => sighting.share())).size >= 2
  expect shortening(sightings) == 0
}

test "the figure is rounded to the nearest percent, either way" {
  (given, figure) = each((1493, 0), (1492, 1), (1507, 0), (1508, -1), (1, 100), (4000, -167))
  expect shortening([gentle(1000), gentle(1000), tight(given), tight(given)]) == figure
}
