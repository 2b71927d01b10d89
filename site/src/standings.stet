// How a match stands: the totals along the way, and the places at the end.
import ./matches { Scorecard }
import ./person { Name, Progress }
import ./score { Guess }

// Only the rounds that the player has gone on from count, so that a total gives no verdict away.
pub fn running_total(card: Scorecard, progress: Progress) -> Int {
  require progress.round <= card.guesses.size
  claim result == range_list(0, progress.round).sum(round => card.guesses[round].points())
  claim 0 <= result <= 100 * progress.round

  card.guesses[..progress.round].sum(guess => guess.points())
}

// A friend's guess, to show beside the player's.
pub data Rival { name: Name, guess: Guess }

pub fn rival_in(round: Size, friend: Scorecard, progress: Progress) -> Rival? {
  require round < friend.guesses.size
  claim (result is none) == (round >= progress.guesses.size)
  claim if result is some(rival) {
    rival.name == friend.name and rival.guess == friend.guesses[round]
  }

  if round >= progress.guesses.size { return none }
  Rival { name: friend.name, guess: friend.guesses[round] }
}

pub data Standing { card: Scorecard, is_own: Bool, total: Int, place: Int? }

// The rows are in the order of their places. Otherwise the player is first, and then the friends as
// their links came.
pub fn standings(own: Scorecard, friends: [Scorecard]) -> List<Standing> {
  spec has_places = every friend in friends { used_same_tools(friend, own) }
  claim is_permutation(result.map(row => row.card), [own] + friends)
  claim result.count(row => row.is_own) == 1
  claim every row in result {
    row.total == row.card.guesses.sum(guess => guess.points())
      and (if row.is_own { row.card == own })
      and (row.place is not none) == has_places
      and (if row.place is some(place) {
        place == 1 + result.count(other => other.total > row.total)
      })
  }

  claim every i in 1..result.size { (result[i - 1].place else 0) <= (result[i].place else 0) }

  cards = [own] + friends
  totals = cards.map(card => card.guesses.sum(guess => guess.points()))

  // The flag scores more easily than the ribbon, so their points can't be compared.
  is_fair = friends.all(friend => has_same_tools(friend, own))
  rows = List.filled_by(cards.size, i => Standing {
    card: cards[i],
    is_own: i == 0,
    total: totals[i],
    place: if is_fair { 1 + totals.count(total => total > totals[i]) } else { none },
  })

  rows.sorted_by(row => row.place else 0)
}

spec fn used_same_tools(one: Scorecard, other: Scorecard) -> Bool {
  one.guesses.size == other.guesses.size
    and every i, guess in one.guesses { guess.kind == other.guesses[i].kind }
}

// Nobody is placed behind someone who scored no more than they did, or level with someone who
// scored less.
pub proof fn places_follow_totals(own: Scorecard, friends: [Scorecard], i: Size, j: Size) {
  spec rows = standings(own, friends)

  require i < rows.size and j < rows.size

  claim if rows[i].place is some(one) and rows[j].place is some(other) {
    (one < other) == (rows[i].total > rows[j].total)
  }
}

fn has_same_tools(one: Scorecard, other: Scorecard) -> Bool {
  one.guesses.map(guess => guess.kind) == other.guesses.map(guess => guess.kind)
}
