// The page's frame.
import site
import ./journey_view { JourneyView }

const config = site.Config { base: "./" }

view Page() {
  <div class="app">
    <header class="masthead">
      <h1>"Pull the River Straight"</h1>
    </header>
    <JourneyView/>
  </div>
}
