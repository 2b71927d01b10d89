// Plays one round: it runs the animation, takes the player's guess, and gives the verdict.
import browser
import page
import ./aim { Step }
import ./board_view { Board }
import ./journey { Round }
import ./layout { Layout, Stage }
import ./motion
import ./panel_view { Choices, Panel, Points, Tools }
import ./playhead { Playhead }
import ./point { Point }
import ./score { Guess, Kind }
import ./standings { Rival }
import ./wording

// This outlasts a round, so that the next one starts at the right size.
var stage = Stage {}

task measure {
  await page.watch_rect(".stage", rect => {
    if rect is some(box) and box.width > 100.0 and box.height > 100.0 {
      @stage = Stage { width: box.width, height: box.height }
    }
  })
}

var has_keys = not Window.matches_media("(pointer: coarse)")

// Typing in a field says nothing, since a phone does that with keys on its screen.
task watch_for_keys {
  run while not @has_keys

  window.on_keydown(
    event => if event.target?.as<HTMLInputElement>() is none { @has_keys = true },
    capture: true,
  )
}

// The caller keeps the answer, and the river is pulled once there is one. `children` are the ways
// to go on from the verdict. A match allows `only_tool`, and has a `rival` once there's an
// answer.
pub view RoundView(
  round: Round,
  answer: Guess?,
  on.answer: Guess,
  children: view(),
  only_tool: Kind? = none,
  rival: Rival? = none,
) {
  var playhead = Playhead { act: if answer is none { :writing } else { :settled } }
  var tool = only_tool else round.first_tool()
  var draft: Guess? = none
  var held_pointer: Int? = none

  live rivers = round.rivers()
  live layout = Layout(@rivers.map(river => river.course), @stage)
  live bends = @rivers.map(motion.bend_count).max() else 0
  live is_open = answer is none and @playhead.act == :guessing
  live shows_keys = @has_keys and @is_open and @tool != :pick
  live verdict = if @playhead.act == :settled { answer } else { none }
  live reading = wording.reading(round, @draft)
  live words = if @verdict is some(guess) {
    wording.verdict(round, guess)
  } else if answer is none {
    wording.question(round, @tool)
  } else {
    wording.pulling
  }

  // Whichever control made the guess, it's about the rivers that are showing.
  tested claim if @draft is some(guess) { aim.is_about(guess, round) and guess.kind == @tool }

  task play {
    run while @playhead.is_playing()

    if Window.matches_media("(prefers-reduced-motion: reduce)") { return skip_ahead() }
    var last_frame = await Window.next_frame()
    loop {
      now = await Window.next_frame()

      // A hidden tab gets no frames, so a long gap counts as a short one.
      @playhead = @playhead.after(min(now - last_frame, 250.0) / 1000.0, @bends)
      last_frame = now
    }
  }

  // Another tab may give the answer, or take it away by erasing the logbook.
  task follow_answer {
    restart on answer

    if (answer is not none) != @playhead.is_past(:guessing) {
      @playhead = Playhead { act: if answer is none { :guessing } else { :lifting } }
    }
  }

  fn skip_ahead() { @playhead = @playhead.skipped() }

  fn press(event: PointerEvent) {
    if event.button != 0 { return }
    if not @is_open { return skip_ahead() }
    if @held_pointer is none { @held_pointer = event.id }
    follow(event)
  }

  fn follow(event: PointerEvent) {
    if @is_open and @held_pointer == event.id {
      @draft = aim.pointed_at(Point { x: event.x, y: event.y }, @tool, round, @layout)
    }
  }

  fn let_go(event: PointerEvent) {
    if @held_pointer == event.id { @held_pointer = none }
  }

  fn nudge(steps: Int, step: Step = :ordinary) {
    if answer is not none { return }
    skip_ahead()
    @draft = aim.nudged(@draft, steps, step, @tool, round, @layout)
  }

  fn pick(guess: Guess) {
    skip_ahead()
    @draft = guess
  }

  fn take_up(tool: Kind) {
    if tool != @tool { (@tool, @draft) = (tool, none) }
  }

  fn pull() {
    if @is_open and @draft is some(guess) { on.answer(guess) }
  }

  fn hear_key(event: KeyEvent) {
    if event.ctrl or event.alt or event.meta { return }
    stride = if event.shift { 10 } else { 1 }
    match event.key {
      "ArrowRight" | "ArrowUp" => nudge(stride)
      "ArrowLeft" | "ArrowDown" => nudge(-stride)
      "." if @tool != :pick => nudge(1, step: :fine)
      "," if @tool != :pick => nudge(-1, step: :fine)
      "Enter" | " " if event.repeat => {}
      "Enter" | " " => if @is_open { pull() } else { skip_ahead() }
      else => return
    }

    event.prevent_default()
  }

  <div
    class="stage"
    class.is-open={@is_open}
    class.has-keys={@has_keys}
    role="slider"
    aria-label="Your guess"
    aria-valuemin="0"
    aria-valuemax={@reading.most}
    aria-valuenow={@reading.value}
    aria-valuetext={@reading.words}
    aria-describedby={if @shows_keys { "keys" }}
    tabindex="0"
    autofocus={@playhead.act != :settled}
    on.pointerdown={press(event)}
    on.pointermove={follow(event)}
    on.pointerup={let_go(event)}
    on.pointercancel={let_go(event)}
    on.keydown={hear_key(event)}
  >
    <Board
      rivers={@rivers}
      layout={@layout}
      playhead={@playhead}
      tool={answer?.kind else @tool}
      guess={answer else @draft}
      rival={rival}
    />
    if @shows_keys {
      <p id="keys" class="keys">"Arrow keys move 1 km; comma and period, 100 m."</p>
    }
  </div>
  <Panel words={@words}>
    if @verdict is some(guess) {
      <Points guess={guess}/>
      if rival is some(friend) {
        <p class="sr-only">"{friend.name}'s {wording.of_rival(@rivers, friend.guess)}"</p>
      }
      children()
    } else if answer is none {
      if round is :pair(pair) {
        <Choices pair={pair} draft={@draft} on.pick={pick(value)}/>
      } else {
        <Tools
          tool={@tool}
          is_fixed={only_tool is not none}
          on.take_up={take_up(value)}
          on.nudge={nudge(value)}
        />
      }
      <button class="primary" disabled={@draft is none} on.click={pull()}>
        if round is :pair(_) { "Pull them straight" } else { "Pull it straight" }
      </button>
    }
  </Panel>
}
