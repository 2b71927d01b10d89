// The strip under the map, which has the question or the verdict, and the buttons.
import icons { Icon }
import ./pair { Pair, is_picked }
import ./score { Guess, Kind }
import ./wording { Words }

pub view Panel(words: Words, children: view()) {
  <section class="panel">
    <div class="caption" role="status">
      <h2>{words.headline}</h2>
      <p>{words.detail}</p>
    </div>
    <div class="controls">children()</div>
  </section>
}

pub view Points(guess: Guess) {
  <p class="points"><strong>"{guess.points()}"</strong>" points"</p>
}

pub view Choices(pair: Pair, draft: Guess?, on.pick: Guess) {
  <div class="segmented" role="group" aria-label="The longer river">
    for river in pair.rivers() key river.name {
      <button aria-pressed={is_picked(river, draft)} on.click={on.pick(pair.pick(river))}>
        {river.name}
      </button>
    }
  </div>
}

pub view Tools(tool: Kind, is_fixed: Bool, on.take_up: Kind, on.nudge: Int) {
  if is_fixed {
    <span class="badge">
      if tool == :flag { "Flag only" } else { "Ribbon only" }
    </span>
  } else {
    <div class="segmented" role="group" aria-label="Guess with">
      <button aria-pressed={tool == :ribbon} on.click={on.take_up(:ribbon)}>"Ribbon"</button>
      <button aria-pressed={tool == :flag} on.click={on.take_up(:flag)}>"Flag"</button>
    </div>
  }
  <div class="nudges">
    <button class="icon" aria-label="A little less" on.click={on.nudge(-1)}>
      <Icon name={icons.minus}/>
    </button>
    <button class="icon" aria-label="A little more" on.click={on.nudge(1)}>
      <Icon name={icons.plus}/>
    </button>
  </div>
}
