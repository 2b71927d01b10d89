// How a match stands: the totals along the way, and the places at the end.
import ./matches { Scorecard }
import ./person { Name, Progress }
import ./score { Guess }

// Only the rounds that the player has gone on from count, so that a total gives no verdict away.
pub fn running_total(card: Scorecard, progress: Progress) -> Int {
  require progress.round <= card.guesses.size
  claim result == card.guesses[..progress.round].sum(guess => guess.points())

  card.guesses[..progress.round].sum(guess => guess.points())
}

// A friend's guess, to show beside the player's.
pub data Rival { name: Name, guess: Guess }

pub fn rival_in(round: Size, friend: Scorecard, progress: Progress) -> Rival? {
  require round < friend.guesses.size
  claim (result is none) == (round >= progress.guesses.size)
  claim if result is some(rival) {
    rival.name == friend.name and rival.guess == friend.guesses[round]
  }

  if round >= progress.guesses.size { return none }
  Rival { name: friend.name, guess: friend.guesses[round] }
}

pub data Standing { card: Scorecard, is_own: Bool, total: Int, place: Int? }

// The rows are in the order of their places. Otherwise the player is first, and then the friends as
// their links came.
pub fn standings(own: Scorecard, friends: [Scorecard]) -> List<Standing> {
  cards = [own] + friends
  totals = cards.map(card => card.guesses.sum(guess => guess.points()))

  // The flag scores more easily than the ribbon, so their points can't be compared.
  is_fair = friends.all(friend => has_same_tools(friend, own))
  rows = List.filled_by(cards.size, i => Standing {
    card: cards[i],
    is_own: i == 0,
    total: totals[i],
    place: if is_fair { 1 + totals.count(total => total > totals[i]) } else { none },
  })

  rows.sorted_by(row => row.place else 0)
}

fn has_same_tools(one: Scorecard, other: Scorecard) -> Bool {
  one.guesses.map(guess => guess.kind) == other.guesses.map(guess => guess.kind)
}
