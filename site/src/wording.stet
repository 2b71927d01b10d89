// What the page says about a round.
import ./journey { Round }
import ./line { Line, max_length }
import ./pair { Pair, is_picked }
import ./point { Point }
import ./river { River }
import ./score { Guess, Kind }

pub data Words { headline: Text, detail: Text }

pub const pulling = Words {
  headline: "Pulling, bend by bend…",
  detail: "Press the map to skip ahead.",
}

pub fn km(links: F64) -> Text { "{(links / 10.0).to_fixed(1)} km" }

pub fn question(round: Round, tool: Kind) -> Words {
  match round {
    :single(river, _) if tool == :flag => Words {
      headline: "Where is halfway down the {river.name}?",
      detail: "Plant the flag where a boat from the source would have half its trip behind it.",
    }
    :single(river, _) => Words {
      headline: "How long is the {river.name}?",
      detail: "Stretch the ribbon until it looks as long as the river would be, pulled straight.",
    }
    :pair(_) => Words {
      headline: "Which river is longer?",
      detail: "Pick one. The river that spans more of the map isn't always the longer.",
    }
  }
}

// The guess that's being made, as a slider for someone who uses a screen reader.
pub data Reading { value: Int, most: Int, words: Text }

// It tells no more than the map shows. So only a ribbon is given as a length, since a flag's or a
// pick's would be a measure of the river.
pub fn reading(round: Round, draft: Guess?) -> Reading {
  guess = draft else return Reading { value: 0, most: max_length, words: "None yet" }
  match round {
    :single(river, _) if guess.kind == :flag => flag_reading(river.course, guess.given)
    :single(_, _) => Reading { value: guess.given, most: max_length, words: km(F64(guess.given)) }
    :pair(pair) => {
      from_north = if is_picked(pair.rivers()[0], guess) { 0 } else { 1 }
      Reading { value: 1 - from_north, most: 1, words: pair.rivers()[from_north].name }
    }
  }
}

// Where the flag stands, in a square that just holds the river.
fn flag_reading(course: Line, link: Int) -> Reading {
  bounds = course.bounds()
  corner = Point { x: bounds.left, y: bounds.top }
  place = (course.points[link] - corner) * (100.0 / max(bounds.width(), bounds.height()))
  (east, south) = (place.x.round().to_int_clamped(0, 100), place.y.round().to_int_clamped(0, 100))
  Reading { value: east, most: 100, words: "{east}% east, {south}% south" }
}

// A multiple of a span under 1 km would mean nothing.
const least_told_span = 10.0

pub fn verdict(round: Round, guess: Guess) -> Words {
  length = F64(guess.actual)
  match round {
    :single(river, _) if guess.kind == :flag => Words {
      headline: outcome(guess),
      detail: "The {river.name} is {km(length)} long, so halfway is {km(length / 2.0)} from its source.",
    }
    :single(river, _) if river.span() < least_told_span => Words {
      headline: outcome(guess),
      detail: "The {river.name} is {km(length)} long.",
    }
    :single(river, _) => {
      times = (length / river.span()).to_fixed(1)
      Words {
        headline: outcome(guess),
        detail: "The {river.name} is {km(length)} long, which is {times} times its span.",
      }
    }
    :pair(pair) => pair_verdict(pair, guess)
  }
}

fn pair_verdict(pair: Pair, guess: Guess) -> Words {
  longer = if pair.is_deceptive() { pair.narrow } else { pair.wide }
  lesson = if pair.is_deceptive() {
    "The wider river was the shorter one."
  } else {
    "This time the wider river really was longer."
  }

  if not guess.is_short() {
    return Words { headline: "Yes, the {longer.name} is longer", detail: lesson }
  }

  Words {
    headline: "No, the {longer.name} is longer",
    detail: "Your pick was {guess.percent_off()}% short of it. {lesson}",
  }
}

// How a guess came out, in a few words.
pub fn outcome(guess: Guess) -> Text {
  percent = guess.percent_off()
  match guess.kind {
    _ if percent == 0 and guess.kind != :pick => "Spot on!"
    :ribbon => "{percent}% {if guess.is_short() { "short" } else { "too long" }}"
    :flag => "{percent}% {if guess.is_short() { "short of" } else { "past" }} halfway"
    :pick => "Picked the {if guess.is_short() { "shorter" } else { "longer" }}"
  }
}

// A friend's guess and its points, to follow their name.
pub fn of_rival(rivers: [River], guess: Guess) -> Text {
  what = if rivers.first_where(river => is_picked(river, guess)) is some(picked) {
    "the {picked.name}"
  } else {
    km(F64(guess.given))
  }

  "{guess.kind.name}, {what} · {guess.points()} points"
}
