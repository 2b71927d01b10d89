import ./line { Length }
import ./match_wording { curls, running_totals, winners }
import ./person { Person }
import ./score { Kind }

fn card(name: Name, given: [Length], kind: Kind = :ribbon) -> Scorecard {
  guesses = given.map(links => Guess { kind, given: links, actual: 1000 })
  Scorecard { name, shortening: none, guesses }
}

fn shown(rows: [Standing]) -> List<Text> {
  rows.map(
    row => "{row.place else 0} {row.card.name} {row.total}{if row.is_own { "*" } else { "" }}"
  )
}

test "equal totals share a place, and the next place is skipped" {
  friends = [card("Cy", [650, 1000]), card("Ann", [1000, 1000]), card("Bob", [900, 1250])]
  rows = standings(card("Ann", [1, 950]), friends)
  expect shown(rows) == ["1 Ann 200", "2 Cy 130", "2 Bob 130", "4 Ann 90*"]
  expect winners(rows) == "Ann wins"
}

test "the winners are named, and the player is You" {
  (own, level) = (card("Ann", [900]), [card("Bob", [1100]), card("Ann", [900])])
  expect winners(standings(own, [])) == "Nobody has answered yet"
  expect winners(standings(own, [card("Ann", [800])])) == "You win"
  expect winners(standings(own, level[..1])) == "You and Bob share first place"
  expect winners(standings(own, level)) == "You, Bob and Ann share first place"
}

test "if any result was made with another tool, nobody has a place" {
  rows = standings(card("Ann", [800]), [card("Bob", [900]), card("Cy", [500], kind: :flag)])
  expect shown(rows) == ["0 Ann 60*", "0 Bob 80", "0 Cy 100"]
  expect winners(rows) == "No winner, since the tools differ"
}

test "a round counts once the player has gone on, and a friend's guess shows once they've guessed" {
  (friend, rivers) = (card("Bob", [1000, 950]), matches.Rivers.journey(5))
  var ann = Person("Ann", 1)
  expect rival_in(0, friend, ann.progress_on(5)) is none
  ann.answer(5, 0, Guess { kind: :ribbon, given: 900, actual: 1000 }, 0)
  expect rival_in(0, friend, ann.progress_on(5)) == Rival { name: "Bob", guess: friend.guesses[0] }
  expect running_totals(ann.card(rivers), [friend], ann.progress_on(5)) == "You 0 · Bob 0"
  ann.go_on(5)
  expect rival_in(1, friend, ann.progress_on(5)) is none
  expect running_totals(ann.card(rivers), [friend], ann.progress_on(5)) == "You 80 · Bob 100"
}

test "a figure for tight curls is put in words" {
  expect [curls(none), curls(0), curls(12), curls(-5)]
    == ["No figure yet", "Make no difference", "Shorten a river by 12%", "Lengthen a river by 5%"]
}
