// Plays a river that came in a link.
import ./river { River }
import ./round_view { RoundView }
import ./scribble { Scribble }
import ./send_view { SendButton }
import ./state

fn read_river(code: Str) -> (Scribble, River)? {
  scribble = try Scribble.read(code)
  river = scribble.river() catch _ { return none }
  (scribble, river)
}

pub view VisitView(code: Text) {
  live found = read_river(code)

  if @found is some((scribble, river)) {
    id = scribble.id()
    <main class="game">
      <RoundView
        key={(id, state.player.seed)}
        round={:single(river, :ribbon)}
        answer={state.player.visits.get(id)}
        on.answer={state.visit(id, value, river.turning())}
      >
        <SendButton rivers={:scribble(scribble)} rounds={[:single(river, :ribbon)]}/>
        <a class="button primary" href="#scribble" autofocus>"Scribble a river"</a>
      </RoundView>
      <p class="cartouche">{standings(id)}</p>
    </main>
  } else {
    <main class="sheet">
      <hgroup>
        <h2>"This river has run dry"</h2>
        <p>
          "Its link is damaged or cut short, or its river would seem to fork. Ask your friend to send it again, or to draw another."
        </p>
      </hgroup>
      <div class="row"><a class="button primary" href="#play">"Play another river"</a></div>
    </main>
  }
}

// What the other players in this browser scored on it.
fn standings(id: Str) -> Text {
  var text = "A scribbled river"
  for person in state.book.people {
    if person.name != state.player.name and person.visits.get(id) is some(guess) {
      text.add(" · {person.name} scored {guess.points()}")
    }
  }

  text
}
