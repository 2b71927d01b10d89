fn gentle(given: Length) -> Sighting { Sighting { turning: 700, given, actual: 1000 } }
fn tight(given: Length) -> Sighting { Sighting { turning: 3000, given, actual: 1500 } }

test "tight rivers at 72% against gentle ones at 90% are shortened by a fifth" {
  winding = Sighting { turning: 1500, given: 10, actual: 1000 }
  sightings = [gentle(880), tight(1050), winding, gentle(920), tight(1110)]
  expect typical_share(sightings, :gentle) == 9000 and typical_share(sightings, :tight) == 7200
  expect shortening(sightings) == 20
}

test "curls can lengthen a river too" {
  expect shortening([gentle(1000), gentle(1000), tight(1650), tight(1650)]) == -10
}

test "one wild guess doesn't move the record" {
  expect typical_share([gentle(910), gentle(4000), gentle(890)], :gentle) == 9100
}

test "there's no figure until there are two ribbons of each kind" {
  expect shortening([]) is none
  expect shortening([gentle(900), gentle(900), tight(900)]) is none
  expect shortening([gentle(900), tight(900), tight(900)]) is none
}
