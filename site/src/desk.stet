// The scribble that's being drawn, which is kept in this browser and is the same in every tab.
import json { Json }
import storage
import ./pad { Pad }
import ./point { Point }

data Draft { path: List<Point> = [], is_narrow: Bool = false, name: Text = "" }
Draft is Json

live saved = storage.slot("scribble", Draft {}, on.outside_change: take_up_saved())

pub var pad = Pad(@saved.value.path)
pub live typed_name = @saved.value.name

// A line stays on the sheet that it was drawn on, so that turning a phone doesn't cut it off.
var is_narrow = if @saved.value.path.is_empty() {
  Window.size().0 < 640
} else {
  @saved.value.is_narrow
}

// The sheet's size in links.
pub live size = if @is_narrow { Point { x: 400.0, y: 400.0 } } else { Point { x: 660.0, y: 440.0 } }

// A pen that leaves the sheet runs along its edge.
fn on_sheet(place: Point) -> Point {
  Point { x: place.x.clamp(4.0, @size.x - 4.0), y: place.y.clamp(4.0, @size.y - 4.0) }
}

pub fn press(place: Point) { @pad.press(on_sheet(place)) }
pub fn move_to(place: Point) { @pad.move_to(on_sheet(place)) }

pub fn lift() {
  @pad.lift()
  save()
}

// Draws with the keys. A new line sets out from the west.
pub fn steer(degrees: F64) {
  if @pad.path.is_empty() { @pad.start_from([Point { x: 30.0, y: @size.y / 2.0 }]) }
  @pad.step_to(on_sheet(@pad.ahead(degrees) else panic("the line has begun")))
  save()
}

pub fn clear() {
  @pad.start_from([])
  save()
}

pub fn cut_to(length: F64) {
  @pad.cut_to(length)
  save()
}

pub fn undo() {
  @pad.undo()
  save()
}

pub fn set_name(name: Text) {
  @saved.change(it => it.name = copy name)
  take_up_saved()
}

// If this replaces a line that another tab saved unheard, Undo brings that back.
fn save() {
  (known, path, is_on_narrow) = (copy @saved.value.path, copy @pad.path, @is_narrow)
  replaced = @saved.change(it => {
    it.is_narrow = is_on_narrow
    replace(edit it.path, path)
  })

  if replaced != known { @pad.remember(replaced) }
}

// Undo brings back the line that this replaces.
fn take_up_saved() {
  draft = @saved.value
  if draft.path == @pad.path { return }
  @pad.start_from(draft.path)

  // The wide sheet has room for the lines of both.
  if not draft.path.is_empty() and not draft.is_narrow { @is_narrow = false }
}
