// The page's frame. The screen is chosen by the address's fragment, so that any static host can
// serve the page from any folder.
import router
import site
import widgets/dialog
import ./desk
import ./inbox
import ./journey_view { JourneyView }
import ./logbook { Logbook }
import ./loss_view { LossNotice }
import ./match_view { KeptMatch, LinkedMatch }
import ./people_view { PlayerButton }
import ./person { Person }
import ./record_view { RecordView }
import ./scribble_view { ScribbleView }
import ./state
import ./visit_view { VisitView }

const config = site.Config { base: "./" }

// No screen removes a player or a match without asking, or writes to the browser's storage by
// itself.
claim before state.remove(_) { dialog.confirm returned true }
claim before Logbook.remove(_, _, _) { dialog.confirm returned true }
claim before state.remove_match(_, _) { dialog.confirm returned true }
claim before Logbook.remove_match(_, _, _) { dialog.confirm returned true }
claim before Person.remove_match(_, _) { dialog.confirm returned true }

claim never uses Storage.set except [
  state.answer,
  state.visit,
  state.go_on,
  state.deliver,
  state.remove_match,
  state.set_out,
  state.choose,
  state.rename,
  state.join,
  state.remove,
  loss_view.update_notice,
  loss_view.dismiss_notice,
  inbox.post,
  inbox.discard,
  desk.lift,
  desk.steer,
  desk.clear,
  desk.cut_to,
  desk.undo,
  desk.set_name,
]

type Screen =
  | journey
  | scribble
  | record
  | visit(code: Text)
  | linked_match(code: Text)
  | kept_match(id: Text)

live screen: Screen = match router.fragment() {
  "scribble" => :scribble
  "record" => :record
  other => match other.cut('=') {
    ("river", some(code)) => :visit(code)
    ("match", some(code)) => :linked_match(code)
    ("kept", some(id)) => :kept_match(id)
    else => :journey
  }
}

view Page() {
  <div class="app">
    <header class="masthead">
      <h1>"Pull the River Straight"</h1>
      <nav>
        <a href="#play" aria-current={if @screen == :journey { "page" }}>
          "Play"
        </a>
        <a href="#scribble" aria-current={if @screen == :scribble { "page" }}>
          "Scribble"
        </a>
        <a href="#record" aria-current={if @screen == :record { "page" }}>
          "Record"
        </a>
      </nav>
      <PlayerButton/>
    </header>
    <LossNotice/>
    match @screen {
      :journey => <JourneyView/>
      :scribble => <ScribbleView/>
      :record => <RecordView/>
      :visit(code) => <VisitView code={code}/>
      :linked_match(code) => <LinkedMatch key={code} code={code}/>
      :kept_match(id) => <KeptMatch id={id}/>
    }
    <dialog.ConfirmDialog/>
  </div>
}
