// A journey is ten rounds, which all follow from one seed.
import random { Rng }
import ./meander { make_river }
import ./pair { Pair, make_pair }
import ./river { Curl, River }
import ./score { Guess, Kind }

pub const round_count = 10

// A single river comes with the tool that's offered first, though the player may take the other.
pub type Round = single(river: River, tool: Kind) | pair(Pair)

pub fn Round.rivers(self) -> List<River> {
  match self {
    :single(river, _) => [river]
    :pair(pair) => pair.rivers()
  }
}

// This goes in the record with a ribbon, which only a single river takes.
pub fn Round.turning(self) -> Int { @rivers()[0].turning() }

pub fn Round.first_tool(self) -> Kind {
  if self is :single(_, tool) { tool } else { :pick }
}

// Whether the round has two rivers, of which the wider is also the longer, or is the shorter.
spec fn has_wider_longer(round: Round) -> Bool {
  round is :pair(p)
    and p.wide.span() > p.narrow.span() * 1.15
    and p.wide.length() > p.narrow.length()
}

spec fn has_wider_shorter(round: Round) -> Bool {
  round is :pair(p)
    and p.wide.span() > p.narrow.span() * 1.15
    and p.wide.length() < p.narrow.length()
}

pub fn rounds(seed: Int) -> List<Round> {
  claim result.size == round_count
  claim any round in result { has_wider_shorter(round) }
  claim any round in result { has_wider_longer(round) }

  var rng = random.new(seed)
  (first, second, third) = choose_deceptions(edit rng)

  // Two gentle rivers and two tight ones go to the ribbon, which is enough to start a record.
  var curls: List<Curl> = [:gentle, :gentle, :tight, :tight]
  rng.shuffle(edit curls)
  [
    single(:winding, :ribbon, edit rng),
    single(curls[0], :ribbon, edit rng),
    :pair(make_pair(first, edit rng)),
    single(:winding, :flag, edit rng),
    single(curls[1], :ribbon, edit rng),
    :pair(make_pair(second, edit rng)),
    single(curls[2], :ribbon, edit rng),
    single(:tight, :flag, edit rng),
    :pair(make_pair(third, edit rng)),
    single(curls[3], :ribbon, edit rng),
  ]
}

// Which of the three pairs are deceptive. It's never all of them, and never none.
fn choose_deceptions(edit rng: Rng) -> (Bool, Bool, Bool) {
  loop {
    (first, second, third) = (rng.chance(0.5), rng.chance(0.5), rng.chance(0.5))
    if first != second or second != third { return (first, second, third) }
  }
}

fn single(curl: Curl, tool: Kind, edit rng: Rng) -> Round {
  length = rng.between(900, 1800)
  :single(make_river(curl, length, edit rng), tool)
}
