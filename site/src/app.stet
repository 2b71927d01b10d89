// The page's frame.
import site
import ./journey
import ./round_view { RoundView }
import ./score { Guess }

const config = site.Config { base: "./" }

var seed = Random.below(1_000_000_000)
var answer: Guess? = none
live rounds = journey.rounds(@seed)

view Page() {
  <div class="app">
    <header class="masthead">
      <h1>"Pull the River Straight"</h1>
    </header>
    <main class="game">
      <RoundView round={@rounds[0]} key={@seed} answer={@answer} on.answer={@answer = value}>
        <button
          class="primary"
          autofocus
          on.click={
            @seed += 1
            @answer = none
          }
        >
          "Next river"
        </button>
      </RoundView>
    </main>
  </div>
}
