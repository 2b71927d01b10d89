// Helpers that make up friends' guesses and links for tests.
import ./journey { Round }
import ./line { Length }
import ./links
import ./matches { Link, Rivers, Scorecard }
import ./person { Name }
import ./point { Point }
import ./score { Guess, Kind }
import ./scribble { Scribble }

// It's exactly 60.0 km long.
pub fn hook() -> Scribble {
  Scribble.traced("Hook", [Point {}, Point { x: 400.0 }, Point { x: 400.0, y: 200.0 }])
}

pub fn rounds_of(rivers: Rivers) -> List<Round> { rivers.rounds() else panic("it's flawed") }

// Each is made with the tool that's offered, and gets full marks.
pub fn exact_guesses(rounds: [Round]) -> List<Guess> {
  rounds.map(round => {
    actual = round.rivers().map(river => river.length()).max() else 1
    kind = round.first_tool()
    Guess { kind, given: if kind == :flag { actual / 2 } else { actual }, actual }
  })
}

pub fn link_with(name: Name, rivers: Rivers, guesses: List<Guess>) -> Link {
  Link { rivers, sender: -1, card: Scorecard { name, shortening: none, guesses } }
}

pub fn address_of(link: Link) -> Text { "/#match={links.write(link, rounds_of(link.rivers))}" }

pub fn hook_answered(name: Name, kind: Kind, given: Length) -> Link {
  link_with(name, :scribble(hook()), [Guess { kind, given, actual: 600 }])
}

// The page saved this before it had matches. Dee is at her summary, and Eli has guessed a scribble.
pub const old_logbook = `{"people":[{"name":"Dee","seed":41,"round":10,"guesses":[`
  + `{"kind":"ribbon","given":1573,"actual":1573},{"kind":"ribbon","given":940,"actual":960},`
  + `{"kind":"pick","given":1140,"actual":1140},{"kind":"flag","given":906,"actual":1773},`
  + `{"kind":"ribbon","given":922,"actual":1002},{"kind":"pick","given":1251,"actual":1588},`
  + `{"kind":"ribbon","given":835,"actual":955},{"kind":"flag","given":870,"actual":1701},`
  + `{"kind":"pick","given":1246,"actual":1246},{"kind":"ribbon","given":1549,"actual":1729}],`
  + `"best":884,"sightings":[{"turning":1826,"given":1573,"actual":1573},`
  + `{"turning":2411,"given":940,"actual":960},{"turning":495,"given":922,"actual":1002},`
  + `{"turning":536,"given":835,"actual":955},{"turning":2817,"given":1549,"actual":1729}],`
  + `"visits":{}},{"name":"Eli","seed":42,"round":0,"guesses":[],`
  + `"sightings":[{"turning":0,"given":540,"actual":600}],`
  + `"visits":{"395d7a27":{"kind":"ribbon","given":540,"actual":600}}}],"current":0}`

// A link from someone who got full marks on every river of a journey.
pub fn exact_link(name: Name, seed: Int) -> Link {
  link_with(name, :journey(seed), exact_guesses(journey.rounds(seed)))
}
