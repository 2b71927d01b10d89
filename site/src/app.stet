// The page's frame. The screen is chosen by the address's fragment, so that any static host can
// serve the page from any folder.
import router
import site
import widgets/dialog
import ./journey_view { JourneyView }
import ./people_view { PlayerButton }
import ./record_view { RecordView }

const config = site.Config { base: "./" }

type Screen = journey | record

live screen = if router.fragment() == "record" { Screen.record } else { Screen.journey }

view Page() {
  <div class="app">
    <header class="masthead">
      <h1>"Pull the River Straight"</h1>
      <nav>
        <a href="#play" aria-current={if @screen == :journey { "page" }}>"Play"</a>
        <a href="#record" aria-current={if @screen == :record { "page" }}>"Record"</a>
      </nav>
      <PlayerButton/>
    </header>
    match @screen {
      :journey => <JourneyView/>
      :record => <RecordView/>
    }
    <dialog.ConfirmDialog/>
  </div>
}
