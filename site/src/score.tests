fn ribbon(given: Length, actual: Length) -> Guess { Guess { kind: :ribbon, given, actual } }

test "a ribbon loses two points for each percent that it's off" {
  expect ribbon(800, 800).points() == 100
  expect ribbon(720, 800).points() == 80 and ribbon(720, 800).is_short()
  expect ribbon(880, 800).points() == 80 and not ribbon(880, 800).is_short()
  expect ribbon(400, 800).points() == 0
  expect ribbon(4000, 800).points() == 0
}

test "the same miss costs more on a shorter river" {
  expect ribbon(450, 500).points() == 80
  expect ribbon(950, 1000).points() == 90
}

test "the error is rounded to the nearest percent" {
  expect ribbon(996, 1000).percent_off() == 0
  expect ribbon(995, 1000).percent_off() == 1
  expect ribbon(1014, 1000).percent_off() == 1
}

test "a flag is measured against half of the river" {
  expect Guess { kind: :flag, given: 400, actual: 800 }.points() == 100
  expect Guess { kind: :flag, given: 300, actual: 800 }.percent_off() == 25
}
