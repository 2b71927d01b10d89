// Lists a player's matches, newest first, and lets them remove one.
import widgets/dialog
import ./match_wording { running_totals, winners }
import ./matches { Match }
import ./person { Person }
import ./standings { standings }
import ./state

pub view MatchList(player: Person) {
  <section class="stack">
    <h3 id="matches" tabindex="-1">"Matches"</h3>
    if player.matches.size == 0 {
      <p class="muted">
        "There are none yet. Send a friend the link from a finished journey or a scribble's verdict, and open the one that they send back."
      </p>
    } else {
      <ul class="list matches" tabindex="-1">
        for kept in player.matches.values().reversed() key kept.rivers.id() {
          // An entry's question goes with it, so it's never left open for another player.
          <Entry key={(player.name, player.number())} kept={kept} player={player}/>
        }
      </ul>
    }
  </section>
}

view Entry(kept: Match, player: Person) {
  var is_asking = false

  live id = kept.rivers.id()
  live own = player.card(kept.rivers)
  live progress = player.progress_in(kept.rivers)
  live is_over = @progress.round == kept.rivers.round_count()
  live what = if kept.rivers is :scribble(scribble) { "The {scribble.name}" } else { "Ten rivers" }
  live title = "{@what}, with {kept.friends.map(friend => friend.name).join(", ")}"
  live how = if @is_over {
    winners(standings(@own, kept.friends))
  } else {
    "Round {@progress.round + 1} of {kept.rivers.round_count()}"
  }

  live status = "{@how} · {running_totals(@own, kept.friends, @progress)}"

  // Unlike an action, a task stops when its view goes, and takes the question with it.
  task ask_to_remove {
    run while @is_asking

    detail = "{@title}. {@status}"
    if await dialog.confirm(
      "Remove this match?",
      detail: detail,
      accept: "Remove",
      is_destructive: true,
    ) {
      Window.focus(focus_after(player.matches.keys(), @id))
      state.remove_match(player.name, @id)
    }

    @is_asking = false
  }

  action = if @is_over { "Standings" } else { "Carry on" }

  <li>
    <div>
      <strong>{@title}</strong>
      <small id="status-{@id}">{@status}</small>
    </div>
    <a id="open-{@id}" class="button" href="#kept={@id}" aria-label="{action}: {@title}">
      {action}
    </a>
    <button
      class="ghost"
      aria-label="Remove: {@title}"
      aria-describedby="status-{@id}"
      on.click={@is_asking = true}
    >
      "Remove"
    </button>
  </li>
}

// The match below, or else the one above, or else the heading. `ids` are oldest first.
fn focus_after(ids: [Text], removed: Str) -> Text {
  at = ids.find(removed) else return "matches"
  neighbor = ids[..at].last() else ids.get(at + 1) else return "matches"
  "open-{neighbor}"
}
