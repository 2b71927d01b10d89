// The screen where a river is scribbled for a friend.
import browser
import icons { Icon }
import page
import unicode
import ./desk
import ./pad { fingertip }
import ./paths
import ./person { Name }
import ./point { Point }
import ./scribble { Flaw, Scribble, most_ink }
import ./send_view { LinkBox }
import ./snag { Snag }

const usual_name = "Scribble"

// The page writes "the" before a river's name itself.
fn river_name(typed: Str) -> Name {
  name = unicode.trim(typed)
  Name.of(if name.lower_ascii().starts_with("the ") { name[4..].trim() } else { name })
    else usual_name
}

// This much ink takes a mouth across the widest water, and clear of it.
const ink_to_get_clear = 40.0

fn advice(flaw: Flaw, ink_left: F64) -> Str {
  match flaw {
    :fork => "The two marked reaches run too close together, so it would seem to fork. Cut back takes off the striped one, and all that was drawn after it."
    :hidden_source => "Its source, in the diamond, is hidden by the rest of the river. Draw another that keeps clear of where it starts."
    :too_short => "That's only a brook. Carry on from the ring to make it a river."
    :hidden_mouth if ink_left < ink_to_get_clear => "Its mouth, in the diamond, is hidden by the rest of the river, and the ink is running out. Draw another that ends in the clear."
    :hidden_mouth => "Its mouth, in the diamond, is hidden by the rest of the river. Carry on from the ring until it's clear, or draw another."
  }
}

pub view ScribbleView() {
  var held_pointer: Int? = none

  // What's under the sheet keeps the room that it had when the pen came down. A page that got
  // shorter would scroll back, and move the sheet under the pen.
  var room_below = 0.0

  // Nothing is judged while the pen is down.
  live is_ready = @held_pointer is none and not desk.pad.path.is_empty()
  live scribble =
    Scribble.traced(river_name(desk.typed_name), if @is_ready { desk.pad.path } else { [] })
  live flaw = @scribble.flaw()
  live is_forked = @flaw == Flaw.fork
  live snag = if @is_forked { Snag.of(desk.pad.path) } else { none }

  fn keep_room() {
    @room_below = page.rect("#below")?.height else panic("it's always drawn")
  }

  // The button goes with the fork, and the arrows carry on from the ring.
  fn cut_back(snag: Snag) {
    desk.cut_to(snag.kept)
    Window.focus("pad")
  }

  <main class="sheet">
    <hgroup>
      <h2>"Scribble a river for a friend"</h2>
      <p>
        "Draw it in one line, from source to mouth. If you lift the pen, you can carry on from the ring at its end. With a keyboard, ↑ draws straight on, and ← and → steer, more sharply with Shift."
      </p>
    </hgroup>
    <div class="desk">
      <Sheet held_pointer={edit @held_pointer} flaw={@flaw} snag={@snag} on.press={keep_room()}/>
      <div id="below" class="stack" style.min-height="{@room_below}px">
        <div class="ink">
          <label>"Ink" <progress max={most_ink} value={desk.pad.ink_left()}></progress></label>
          <button disabled={not desk.pad.can_undo()} on.click={desk.undo()}>"Undo"</button>
          <button disabled={desk.pad.path.is_empty()} on.click={desk.clear()}>"Clear"</button>
        </div>
        <label>
          "Its name"
          <input
            maxlength="24"
            autocomplete="off"
            placeholder={usual_name}
            value={desk.typed_name}
            on.input={desk.set_name(value)}
          />
        </label>
        if @flaw is none {
          <Sharing key={@scribble.code()} code={@scribble.code()}/>
        } else if @is_ready and @flaw is some(flaw) {
          <p class="alert warning" role="status">
            {advice(flaw, desk.pad.ink_left())}
            if flaw != :too_short and @scribble.is_brook() { " It's also only a brook." }
          </p>
          if @snag is some(snag) {
            <div class="row">
              <button class="primary" on.click={cut_back(snag)}>
                <Icon name={icons.scissors}/>"Cut back"
              </button>
            </div>
          }
        } else {
          <p class="muted">"When you lift the pen, you'll get a link to send."</p>
        }
      </div>
    </div>
  </main>
}

view Sheet(edit held_pointer: Int?, flaw: Flaw?, snag: Snag?, on.press) {
  // A stroke may leave the sheet, so this listens to the whole window.
  task hold_wheel {
    run while @held_pointer is not none

    window.on_wheel(event => event.prevent_default(), passive: false)
  }

  fn place(event: PointerEvent) -> Point {
    Point { x: event.x, y: event.y } * (desk.size.x / event.width)
  }

  fn press(event: PointerEvent) {
    if event.button != 0 or @held_pointer is not none { return }
    on.press()
    @held_pointer = event.id
    desk.press(place(event))
  }

  fn lift(event: PointerEvent) {
    if @held_pointer != event.id { return }
    @held_pointer = none
    desk.lift()
  }

  fn hear_key(event: KeyEvent) {
    if event.ctrl or event.alt or event.meta { return }

    // A key could scroll the page under the pen.
    if @held_pointer is not none { return event.prevent_default() }
    turn = if event.shift { 45.0 } else { 15.0 }
    match event.key {
      "ArrowUp" => desk.steer(0.0)
      "ArrowLeft" => desk.steer(-turn)
      "ArrowRight" => desk.steer(turn)
      else => return
    }

    event.prevent_default()
  }

  <svg
    id="pad"
    class="pad"
    style.max-width="{80.0 * desk.size.x / desk.size.y}dvh"
    viewBox="0 0 {desk.size.x} {desk.size.y}"
    role="application"
    aria-label="A sheet to draw on"
    tabindex="0"
    on.pointerdown={press(event)}
    on.pointermove={if @held_pointer == event.id { desk.move_to(place(event)) }}
    on.pointerup={lift(event)}
    on.pointercancel={lift(event)}
    on.keydown={hear_key(event)}
  >
    if desk.pad.path.first() is some(source) and desk.pad.path.last() is some(end) {
      if snag is some(reaches) {
        <path class="reach earlier" d={paths.through(reaches.earlier)}/>
        <path class="reach later" d={paths.through(reaches.later)}/>
      }
      <path class="line" d={paths.through(desk.pad.path)}/>
      <circle class="source" cx={source.x} cy={source.y} r="4"/>
      if @held_pointer is none {
        <circle class="ring" cx={end.x} cy={end.y} r={fingertip * 0.7}/>
      }
      if flaw == Flaw.hidden_source { <Diamond at={source}/> }
      if flaw == Flaw.hidden_mouth { <Diamond at={end}/> }
    } else {
      <text x={desk.size.x / 2.0} y={desk.size.y / 2.0}>"Draw here"</text>
    }
  </svg>
}

view Diamond(at: Point) {
  <path class="diamond" transform="translate({paths.spot(at)})" d="M0,-26 26,0 0,26 -26,0Z"/>
}

view Sharing(code: Text) {
  <LinkBox
    fragment="river={code}"
    label="Its link"
    hint="The whole river is in the link. Nothing is uploaded."
  >
    <a class="button" href="#river={code}">"Try it yourself"</a>
  </LinkBox>
}
