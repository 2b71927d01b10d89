import ./doodles { hook, straight }
import ./friends { exact_guesses, hook_answered, link_with, rounds_of }

fn exact_code(rounds: [Round]) -> Text {
  write(link_with("Ann", :journey(1), exact_guesses(rounds)), rounds)
}

test "a link reads back" (name: Name, sender: Int, shortening: Shortening?, given: Length) {
  link = Link {
    rivers: :scribble(hook()),
    sender,
    card: Scorecard { name, shortening, guesses: [Guess { kind: :ribbon, given, actual: 600 }] },
  }

  expect open(write(link, rounds_of(link.rivers))).0 == link
}

test "the longest link for a journey adds at most 300 characters, and reads back" {
  seed = each(Int.min_value(), Int.max_value(), 0)
  rounds = journey.rounds(seed)
  card = Scorecard {
    name: Name("🦦".repeat(24)),
    shortening: -4_000_000_000,
    guesses: exact_guesses(rounds),
  }

  link = Link { rivers: :journey(seed), sender: Int.min_value(), card }
  code = write(link, rounds)
  expect "#match={code}".size <= 300 and open(code) == (link, rounds)
}

test "a link that's cut short anywhere, or has any one character changed, is refused" {
  code = each(
    exact_code(journey.rounds(1)),
    write(hook_answered("Bob", :flag, 9), rounds_of(:scribble(hook()))),
  )
  for at in 0..code.size {
    expect open(code[..at]) fails Refusal.damaged
    for other in ["A", "7", "."] {
      if code[at..at + 1] == other { continue }
      expect open("{code[..at]}{other}{code[at + 1..]}") fails Refusal.damaged
    }
  }
}

test "a flag may stand at the mouth but not beyond it, and a guess has to suit its round" {
  rounds = journey.rounds(1)
  exact = exact_guesses(rounds)
  (at, guess, is_possible) = each(
    (3, Guess { ..exact[3], given: exact[3].actual }, true),
    (3, Guess { ..exact[3], given: exact[3].actual + 1 }, false),
    (3, Guess { ..exact[3], kind: :ribbon, given: 4000 }, true),
    (0, Guess { ..exact[0], kind: :pick }, false),
    (2, Guess { ..exact[2], kind: :ribbon }, false),
    (2, Guess { ..exact[2], given: exact[2].given - 1 }, false),
  )

  var guesses = copy exact
  guesses[at] = guess
  code = write(link_with("Ann", :journey(1), guesses), rounds)
  if is_possible {
    expect open(code).0.card.guesses == guesses
  } else {
    expect open(code) fails Refusal.impossible_guess
  }
}

test "a link is refused if any of its rivers would come out otherwise here" {
  var theirs = journey.rounds(1)
  guesses = exact_guesses(theirs)
  at = each(0, 5, 9)
  theirs[at] = journey.rounds(2)[at]
  expect open(exact_code(theirs)) fails Refusal.other_rivers
  expect open(write(link_with("Ann", :journey(1), guesses), theirs)) fails Refusal.other_rivers
}

test "a link can't bring its own length to be scored against, or a scribble that isn't a river" {
  rounds = rounds_of(:scribble(hook()))
  brook = straight(100.0)
  (scribble, actual) = each((hook(), 540), (brook, 100))
  link = link_with("Bob", :scribble(scribble), [Guess { kind: :ribbon, given: 540, actual }])
  expect open(write(link, rounds)) fails Refusal.other_rivers
}

test "a link with a good checksum is refused if a part of it is out of range" {
  code = write(hook_answered("Bob", :ribbon, 540), rounds_of(:scribble(hook())))
  var parts = code.cut_last('.').0.split('.').list().map(part => "{part}")
  expect sealed(parts) == code
  (at, part) = each<(Int, Text)>(
    (0, ""),
    (0, codec.base64_url("W".repeat(25))),
    (1, "x"),
    (2, "101"),
    (2, "{Int.min_value()}"),
    (3, ""),
    (3, codec.base64_url([0, 0, 0, 2, 88])),
    (3, codec.base64_url([0, 15, 161, 2, 88])),
    (3, codec.base64_url([3, 2, 88, 2, 88])),
    (3, codec.base64_url([0, 2, 88, 2, 88, 0])),
    (3, codec.base64_url([0, 2, 88, 2, 88, 0, 2, 88, 2, 88])),
    (5, "7"),
  )

  parts[at] = part
  expect open(sealed(parts)) fails Refusal.damaged
}

test "whatever a code's parts are, it's refused without a panic" (parts: List<Text>) {
  expect open(sealed(parts)) fails Refusal.damaged
}
