// Plays one round: it runs the animation, takes the player's guess, and gives the verdict.
import icons { Icon }
import page
import ./aim
import ./board_view { Board }
import ./journey { Round }
import ./layout { Layout, Stage }
import ./line { max_length }
import ./motion
import ./pair { Pair, is_picked }
import ./playhead { Playhead }
import ./point { Point }
import ./score { Guess, Kind }
import ./wording { Words }

// This outlasts a round, so that the next one starts at the right size.
var stage = Stage {}

task measure {
  await page.watch_rect(".stage", rect => {
    if rect is some(box) and box.width > 100.0 and box.height > 100.0 {
      @stage = Stage { width: box.width, height: box.height }
    }
  })
}

// The caller keeps the answer, and the river is pulled once there is one. `children` are the ways
// to go on from the verdict.
pub view RoundView(round: Round, answer: Guess?, on.answer: Guess, children: view()) {
  var playhead = Playhead { act: if answer is none { :writing } else { :settled } }
  var tool = round.first_tool()
  var draft: Guess? = none
  var held_pointer: Int? = none

  live rivers = round.rivers()
  live layout = Layout(@rivers.map(river => river.course), @stage)
  live bends = @rivers.map(motion.bend_count).max() else 0
  live is_open = answer is none and @playhead.act == :guessing

  task play {
    run while @playhead.is_playing()

    if Window.matches_media("(prefers-reduced-motion: reduce)") { return skip_ahead() }
    var last_frame = await Window.next_frame()
    loop {
      now = await Window.next_frame()

      // A hidden tab gets no frames, so a long gap counts as a short one.
      @playhead = @playhead.after(min(now - last_frame, 250.0) / 1000.0, @bends)
      last_frame = now
    }
  }

  task begin_pull {
    run while answer is not none

    if not @playhead.is_past(:guessing) { @playhead = Playhead { act: :lifting } }
  }

  fn skip_ahead() { @playhead = @playhead.skipped() }

  fn press(event: PointerEvent) {
    if event.button != 0 { return }
    if not @is_open { return skip_ahead() }
    if @held_pointer is none { @held_pointer = event.id }
    follow(event)
  }

  fn follow(event: PointerEvent) {
    if @is_open and @held_pointer == event.id {
      @draft = aim.pointed_at(Point { x: event.x, y: event.y }, @tool, round, @layout)
    }
  }

  fn let_go(event: PointerEvent) {
    if @held_pointer == event.id { @held_pointer = none }
  }

  fn nudge(steps: Int) {
    if answer is not none { return }
    skip_ahead()
    @draft = aim.nudged(@draft, steps, @tool, round, @layout)
  }

  fn take_up(tool: Kind) {
    if tool != @tool { (@tool, @draft) = (tool, none) }
  }

  fn pull() {
    if @is_open and @draft is some(guess) { on.answer(guess) }
  }

  fn hear_key(event: KeyEvent) {
    if event.ctrl or event.alt or event.meta { return }
    stride = if event.shift { 10 } else { 1 }
    match event.key {
      "ArrowRight" | "ArrowUp" => nudge(stride)
      "ArrowLeft" | "ArrowDown" => nudge(-stride)
      "Enter" | " " => if event.repeat {} else if @is_open { pull() } else { skip_ahead() }
      else => return
    }

    event.prevent_default()
  }

  <div
    class="stage"
    class.is-open={@is_open}
    role="slider"
    aria-label="Your guess"
    aria-valuemin="0"
    aria-valuemax={max_length}
    aria-valuenow={@draft?.given else 0}
    aria-valuetext={wording.draft(round, @draft)}
    tabindex="0"
    autofocus={@playhead.act != :settled}
    on.pointerdown={press(event)}
    on.pointermove={follow(event)}
    on.pointerup={let_go(event)}
    on.pointercancel={let_go(event)}
    on.keydown={hear_key(event)}
  >
    <Board
      rivers={@rivers}
      layout={@layout}
      playhead={@playhead}
      tool={answer?.kind else @tool}
      guess={answer else @draft}
    />
  </div>
  <section class="panel">
    if @playhead.act == :settled and answer is some(guess) {
      <Caption words={wording.verdict(round, guess)}/>
      <div class="controls">
        <p class="points"><strong>"{guess.points()}"</strong>" points"</p>
        children()
      </div>
    } else if answer is not none {
      <Caption
        words={Words { headline: "Pulling, bend by bend…", detail: "Press the map to skip ahead." }}
      />
    } else {
      <Caption words={wording.question(round, @tool)}/>
      <div class="controls">
        if round is :pair(pair) {
          <Choices
            pair={pair}
            draft={@draft}
            on.pick={
              @draft = value
              skip_ahead()
            }
          />
        } else {
          <Tools tool={@tool} on.take_up={take_up(value)} on.nudge={nudge(value)}/>
        }
        <button class="primary" disabled={@draft is none} on.click={pull()}>
          if round is :pair(_) { "Pull them straight" } else { "Pull it straight" }
        </button>
      </div>
    }
  </section>
}

view Choices(pair: Pair, draft: Guess?, on.pick: Guess) {
  <div class="segmented" role="group" aria-label="The longer river">
    for river in pair.rivers() key river.name {
      <button aria-pressed={is_picked(river, draft)} on.click={on.pick(pair.pick(river))}>
        {river.name}
      </button>
    }
  </div>
}

view Tools(tool: Kind, on.take_up: Kind, on.nudge: Int) {
  <div class="segmented" role="group" aria-label="Guess with">
    <button aria-pressed={tool == :ribbon} on.click={on.take_up(:ribbon)}>"Ribbon"</button>
    <button aria-pressed={tool == :flag} on.click={on.take_up(:flag)}>"Flag"</button>
  </div>
  <div class="nudges">
    <button class="icon" aria-label="A little less" on.click={on.nudge(-1)}>
      <Icon name={icons.minus}/>
    </button>
    <button class="icon" aria-label="A little more" on.click={on.nudge(1)}>
      <Icon name={icons.plus}/>
    </button>
  </div>
}

view Caption(words: Words) {
  <div class="caption" role="status">
    <h2>{words.headline}</h2>
    <p>{words.detail}</p>
  </div>
}
