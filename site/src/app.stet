// The page's frame.
import site
import ./journey
import ./round_view { RoundView }

const config = site.Config { base: "./" }

var seed = Random.below(1_000_000_000)
live rounds = journey.rounds(@seed)

view Page() {
  <div class="app">
    <header class="masthead">
      <h1>"Pull the River Straight"</h1>
    </header>
    <main class="game"><RoundView round={@rounds[0]}/></main>
  </div>
}
