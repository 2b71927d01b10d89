// Plays one round.
import page
import ./frame { Frame }
import ./journey { Round }
import ./land_view { Land }
import ./layout { Layout, Stage }
import ./motion { eased }
import ./playhead { Playhead }
import ./stream_view { Stream }

// This outlasts a round, so that the next one starts at the right size.
var stage = Stage {}

pub view RoundView(round: Round) {
  var playhead = Playhead { act: :writing }

  live rivers = round.rivers()
  live layout = Layout(@rivers.map(river => river.course), @stage)
  live frame = Frame(@rivers, @layout, @playhead)
  live wetness = eased(@playhead.done(:loosening))

  task measure {
    await page.watch_rect(".stage", rect => {
      if rect is some(box) and box.width > 100.0 and box.height > 100.0 {
        @stage = Stage { width: box.width, height: box.height }
      }
    })
  }

  task play {
    run while @playhead.is_playing()

    if Window.matches_media("(prefers-reduced-motion: reduce)") { @playhead = @playhead.skipped() }
    var last_frame = await Window.next_frame()
    loop {
      now = await Window.next_frame()

      // A hidden tab gets no frames, so a long gap counts as a short one.
      @playhead = @playhead.after(min(now - last_frame, 250.0) / 1000.0)
      last_frame = now
    }
  }

  <div class="stage">
    <div class="ruled"></div>
    <div style.opacity="{eased(@playhead.done(:loosening) * 2.0 - 1.0)}">
      <Land
        layout={@layout}
        scale={if @playhead.is_playing() { @layout.scale } else { @frame.scale }}
      />
    </div>
    <svg
      class="board"
      viewBox="0 0 {@stage.width} {@stage.height}"
      role="group"
      aria-label="The map"
      on.pointerdown={@playhead = @playhead.skipped()}
    >
      for i, stream in @frame.streams key i {
        <Stream
          stream={stream}
          written={min(@playhead.done(:writing) * 1.15, 1.0)}
          wetness={@wetness}
        />
      }
    </svg>
  </div>
}
