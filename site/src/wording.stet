// What the page says about a round.
import ./river { River }
import ./score { Guess, Kind }

pub data Words { headline: Text, detail: Text }

pub fn km(links: F64) -> Text { "{(links / 10.0).to_fixed(1)} km" }

pub fn question(river: River, tool: Kind) -> Words {
  if tool == :flag {
    return Words {
      headline: "Where is halfway down the {river.name}?",
      detail: "Plant the flag where a boat from the source would have half its trip behind it.",
    }
  }

  Words {
    headline: "How long is the {river.name}?",
    detail: "Stretch the ribbon until it looks as long as the river would be, pulled straight.",
  }
}

pub fn verdict(river: River, guess: Guess) -> Words {
  length = F64(guess.actual)
  if guess.kind == :flag {
    return Words {
      headline: miss(guess, "short of halfway", "past halfway"),
      detail: "The {river.name} is {km(length)} long, so halfway is {km(length / 2.0)} from its source.",
    }
  }

  times = (length / max(river.span(), 1.0)).to_fixed(1)
  Words {
    headline: miss(guess, "short", "too long"),
    detail: "The {river.name} is {km(length)} long, which is {times} times its span.",
  }
}

fn miss(guess: Guess, under: Str, over: Str) -> Text {
  if guess.percent_off() == 0 { return "Spot on!" }
  "{guess.percent_off()}% {if guess.is_short() { under } else { over }}"
}
