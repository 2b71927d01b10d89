// The page's frame.
import site
import ./journey
import ./round_view { RoundView }
import ./score { Guess }

const config = site.Config { base: "./" }

var seed = Random.below(1_000_000_000)
var number = 0
var answer: Guess? = none
live rounds = journey.rounds(@seed)

view Page() {
  <div class="app">
    <header class="masthead">
      <h1>"Pull the River Straight"</h1>
    </header>
    <main class="game">
      <RoundView
        round={@rounds[@number % 10]}
        key={@number}
        answer={@answer}
        on.answer={@answer = value}
      >
        <button
          class="primary"
          autofocus
          on.click={
            @number += 1
            @answer = none
          }
        >
          "Next river"
        </button>
      </RoundView>
    </main>
  </div>
}
