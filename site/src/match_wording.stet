// What the page says about a match.
import ./links { Refusal }
import ./matches { Scorecard, Shortening }
import ./person { Progress }
import ./standings { Standing, running_total }

pub fn running_totals(own: Scorecard, friends: [Scorecard], progress: Progress) -> Text {
  var text = "You {running_total(own, progress)}"
  for friend in friends {
    text.add(" · {friend.name} {running_total(friend, progress)}")
  }

  text
}

// The player is always "You", since a friend may have their name.
pub fn called(row: Standing) -> Text {
  if row.is_own { "You" } else { row.card.name }
}

pub fn winners(rows: [Standing]) -> Text {
  if rows.size == 1 { return "Nobody has answered yet" }
  var first = rows.filter(row => row.place == 1)
  last = first.pop() else return "No winner, since the tools differ"
  if first.is_empty() {
    return if last.is_own { "You win" } else { "{last.card.name} wins" }
  }

  "{first.map(called).join(", ")} and {called(last)} share first place"
}

pub fn curls(shortening: Shortening?) -> Text {
  amount = shortening else return "No figure yet"
  if amount == 0 { return "Make no difference" }
  "{if amount > 0 { "Shorten" } else { "Lengthen" }} a river by {amount.abs()}%"
}

pub fn clash(kept: Scorecard) -> Text {
  "{kept.name} already has a result in this match, so this link's different one was ignored."
}

pub table refusal(why: Refusal) -> Str {
  :damaged          => "Its link is damaged or cut short. Ask your friend to send it again."
  :other_rivers     => "Its rivers would come out differently here, so it wouldn't be a fair match. It may be from another kind of browser, or another version of this page."
  :impossible_guess => "Its link holds a guess that nobody could have made. Ask your friend to send it again."
}
