// The code that carries a match in a link, and the checks on one that has come from a friend.
import codec
import ./aim { is_about }
import ./journey { Round }
import ./line { Length }
import ./matches { Link, Rivers, Scorecard, Shortening }
import ./person { Name }
import ./score { Guess, Kind }
import ./scribble { Scribble }
import ./seal { checksum, sealed, unsealed }

pub type Refusal = damaged | other_rivers | impossible_guess

// A guess is its kind and two lengths. Every guess takes the same room, so that the look of a link
// says nothing about it.
const guess_bytes = 5

// `rounds` are the link's rivers, as they come out in this browser.
pub fn write(link: Link, rounds: [Round]) -> Text {
  var guesses = List<u8>()
  for guess in link.card.guesses {
    guesses.push(u8(Int(guess.kind)))
    guesses.put_be16(u16(guess.given))
    guesses.put_be16(u16(guess.actual))
  }

  sealed([
    codec.base64_url(link.card.name),
    "{link.sender}",
    if link.card.shortening is some(figure) { "{figure}" } else { "" },
    codec.base64_url(guesses),
    fingerprint(rounds),
    match link.rivers {
      :journey(seed) => "{seed}"
      :scribble(scribble) => scribble.code()
    },
  ])
}

// Another browser's arithmetic, or another version of the page, might make other rivers of a seed.
fn fingerprint(rounds: [Round]) -> Text {
  rivers = rounds.flat_map(round => round.rivers())
  checksum(rivers.map(river => "{river.length()} {river.span().to_fixed(0)}").join(" "))
}

// The link, and its rivers as they come out here.
pub fn open(code: Str) -> (Link, List<Round>) fails Refusal {
  claim if succeeds { identical(result.0.rivers.rounds(), some(result.1)) }
  claim if succeeds { are_about(result.0.card.guesses, result.1) }

  (link, theirs) = parse(code) else fail Refusal.damaged
  rounds = link.rivers.rounds() else fail Refusal.other_rivers
  if fingerprint(rounds) != theirs { fail Refusal.other_rivers }
  check(link.card.guesses, rounds)
  (link, rounds)
}

// Each guess is one that could be made here, and is scored against the length that's found here.
spec fn are_about(guesses: [Guess], rounds: [Round]) -> Bool {
  guesses.size == rounds.size and every i, guess in guesses { is_about(guess, rounds[i]) }
}

fn check(guesses: [Guess], rounds: [Round]) fails Refusal {
  require guesses.size == rounds.size
  claim succeeds == are_about(guesses, rounds)

  for i, guess in guesses {
    (length, is_possible) = match rounds[i] {
      :single(river, _) => (
        river.length(),
        guess.kind == :ribbon or guess.kind == :flag and guess.given <= river.length(),
      )
      :pair(pair) => (
        max(pair.wide.length(), pair.narrow.length()),
        guess == pair.pick(pair.wide) or guess == pair.pick(pair.narrow),
      )
    }

    if guess.actual != length { fail Refusal.other_rivers }
    if not is_possible { fail Refusal.impossible_guess }
  }
}

// The link, and the fingerprint of its rivers in the sender's browser.
fn parse(code: Str) -> (Link, Text)? {
  parts = try unsealed(code)
  [name, sender, shortening, guesses, theirs, ..] = parts else return none
  card = Scorecard {
    name: try Name.of(try (try decoded(name)).utf8()),
    shortening: if shortening.is_empty() {
      none
    } else {
      try Shortening.of(try shortening.to_int())
    },
    guesses: try parse_guesses(try decoded(guesses)),
  }

  rivers = try parse_rivers(parts[5..].join("."))
  if card.guesses.size != rivers.round_count() { return none }
  (Link { rivers, sender: try sender.to_int(), card }, theirs)
}

fn decoded(part: Str) -> List<u8>? { codec.from_base64_exact(part, codec.base64_url_safe) }

fn parse_rivers(code: Str) -> Rivers? {
  if code.to_int() is some(seed) { :journey(seed) } else { :scribble(try Scribble.read(code)) }
}

fn parse_guesses(bytes: [u8]) -> List<Guess>? {
  var guesses = List<Guess>()
  for chunk in bytes.chunks(guess_bytes) {
    guesses.push(Guess {
      kind: try Kind.all.get(chunk[0]),
      given: try Length.of(try chunk.be16(1)),
      actual: try Length.of(try chunk.be16(3)),
    })
  }

  guesses
}
