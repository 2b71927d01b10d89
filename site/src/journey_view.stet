// The player's journey: the round that they're on, or at the end, how it all went.
import ./journey { Round, round_count }
import ./person { Person }
import ./round_view { RoundView }
import ./score { Guess, full_marks }
import ./send_view { MatchLink }
import ./sketch_view { Sketch }
import ./state
import ./wording

live seed = state.player.seed
live rounds = journey.rounds(@seed)

pub view JourneyView() {
  player = state.player
  progress = player.on_play()
  number = progress.round

  if @rounds.get(number) is some(round) {
    <main class="game">
      <RoundView
        key={(player.seed, number)}
        round={round}
        answer={progress.guesses.get(number)}
        on.answer={state.answer(:on_play, :journey(player.seed), number, value, round.turning())}
      >
        <button class="primary" autofocus on.click={state.go_on(:on_play, player.seed)}>
          if number + 1 < round_count { "Next river" } else { "See how you did" }
        </button>
      </RoundView>
      <p class="cartouche">
        <Stops round={number}/>
        "Round {number + 1} of {round_count} · {progress.total()} points"
      </p>
    </main>
  } else {
    <Summary player={player}/>
  }
}

pub view Stops(round: Int) {
  <span class="stops" aria-hidden="true">
    for stop in 0..round_count {
      <i class.passed={stop < round} class.here={stop == round}></i>
    }
  </span>
}

view Summary(player: Person) {
  (progress, best) = (player.on_play(), player.best else 0)

  <main class="sheet">
    <header>
      <hgroup>
        <h2>"{progress.total()} points out of {round_count * full_marks}"</h2>
        <p>
          if progress.total() == best {
            "That's your best journey so far."
          } else {
            "Your best is {best}."
          }
        </p>
      </hgroup>
      <div class="row">
        <a class="button" href="#record">"See your record"</a>
        <button class="primary" on.click={state.set_out()}>"Set out again"</button>
      </div>
    </header>
    <section class="stack">
      <h3>"Play a friend on these ten rivers"</h3>
      <MatchLink rivers={:journey(player.seed)} rounds={@rounds}/>
    </section>
    <ol class="log">
      for i, guess in progress.guesses key i { <Entry round={@rounds[i]} guess={guess}/> }
    </ol>
  </main>
}

view Entry(round: Round, guess: Guess) {
  <li>
    <Sketch rivers={round.rivers()}/>
    <h3>{round.rivers().map(river => river.name).join(" and ")}</h3>
    <p><span>{wording.outcome(guess)}</span><strong>"{guess.points()}"</strong></p>
  </li>
}
