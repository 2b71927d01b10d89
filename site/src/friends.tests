// Helpers that make up friends' guesses and links for tests.
import ./doodles { hook }
import ./journey { Round }
import ./line { Length }
import ./links
import ./matches { Link, Rivers, Scorecard }
import ./person { Name }
import ./score { Guess, Kind }

pub fn rounds_of(rivers: Rivers) -> List<Round> { rivers.rounds() else panic("it's flawed") }

// Each is made with the tool that's offered, and gets full marks.
pub fn exact_guesses(rounds: [Round]) -> List<Guess> {
  rounds.map(round => {
    actual = round.rivers().map(river => river.length()).max() else 1
    kind = round.first_tool()
    Guess { kind, given: if kind == :flag { actual / 2 } else { actual }, actual }
  })
}

pub fn link_with(name: Name, rivers: Rivers, guesses: List<Guess>) -> Link {
  Link { rivers, sender: -1, card: Scorecard { name, shortening: none, guesses } }
}

pub fn address_of(link: Link) -> Text { "/#match={links.write(link, rounds_of(link.rivers))}" }

pub fn hook_answered(name: Name, kind: Kind, given: Length) -> Link {
  link_with(name, :scribble(hook()), [Guess { kind, given, actual: 600 }])
}

// A link from someone who got full marks on every river of a journey.
pub fn exact_link(name: Name, seed: Int) -> Link {
  link_with(name, :journey(seed), exact_guesses(journey.rounds(seed)))
}
