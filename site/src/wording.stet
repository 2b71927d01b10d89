// What the page says about a round.
import ./journey { Round }
import ./pair { Pair, is_picked }
import ./score { Guess, Kind }

pub data Words { headline: Text, detail: Text }

pub const pulling = Words {
  headline: "Pulling, bend by bend…",
  detail: "Press the map to skip ahead.",
}

pub fn km(links: F64) -> Text { "{(links / 10.0).to_fixed(1)} km" }

pub fn question(round: Round, tool: Kind) -> Words {
  match round {
    :single(river, _) if tool == :flag => Words {
      headline: "Where is halfway down the {river.name}?",
      detail: "Plant the flag where a boat from the source would have half its trip behind it.",
    }
    :single(river, _) => Words {
      headline: "How long is the {river.name}?",
      detail: "Stretch the ribbon until it looks as long as the river would be, pulled straight.",
    }
    :pair(_) => Words {
      headline: "Which river is longer?",
      detail: "Pick one. The river that spans more of the map isn't always the longer.",
    }
  }
}

// The guess that's being made, for someone who uses a screen reader.
pub fn draft(round: Round, guess: Guess?) -> Text {
  if round.rivers().first_where(river => is_picked(river, guess)) is some(river) {
    return river.name
  }

  if guess is some(made) { km(F64(made.given)) } else { "None yet" }
}

pub fn verdict(round: Round, guess: Guess) -> Words {
  length = F64(guess.actual)
  match round {
    :single(river, _) if guess.kind == :flag => Words {
      headline: outcome(guess),
      detail: "The {river.name} is {km(length)} long, so halfway is {km(length / 2.0)} from its source.",
    }
    :single(river, _) => {
      times = (length / max(river.span(), 1.0)).to_fixed(1)
      Words {
        headline: outcome(guess),
        detail: "The {river.name} is {km(length)} long, which is {times} times its span.",
      }
    }
    :pair(pair) => pair_verdict(pair, guess)
  }
}

fn pair_verdict(pair: Pair, guess: Guess) -> Words {
  longer = if pair.is_deceptive() { pair.narrow } else { pair.wide }
  lesson = if pair.is_deceptive() {
    "The wider river was the shorter one."
  } else {
    "This time the wider river really was longer."
  }

  if not guess.is_short() {
    return Words { headline: "Yes, the {longer.name} is longer", detail: lesson }
  }

  Words {
    headline: "No, the {longer.name} is longer",
    detail: "Your pick was {guess.percent_off()}% short of it. {lesson}",
  }
}

// How a guess came out, in a few words.
pub fn outcome(guess: Guess) -> Text {
  percent = guess.percent_off()
  match guess.kind {
    _ if percent == 0 and guess.kind != :pick => "Spot on!"
    :ribbon => "{percent}% {if guess.is_short() { "short" } else { "too long" }}"
    :flag => "{percent}% {if guess.is_short() { "short of" } else { "past" }} halfway"
    :pick => "Picked the {if guess.is_short() { "shorter" } else { "longer" }}"
  }
}
