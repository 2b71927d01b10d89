// Lists a player's matches, newest first.
import ./match_wording { running_totals, winners }
import ./matches { Match }
import ./person { Person }
import ./standings { standings }

pub view MatchList(player: Person) {
  <section class="stack">
    <h3>"Matches"</h3>
    if player.matches.size == 0 {
      <p class="muted">
        "There are none yet. Send a friend the link from a finished journey or a scribble's verdict, and open the one that they send back."
      </p>
    } else {
      <ul class="list matches">
        for kept in player.matches.values().reversed() key kept.rivers.id() {
          <Entry kept={kept} player={player}/>
        }
      </ul>
    }
  </section>
}

view Entry(kept: Match, player: Person) {
  (own, progress) = (player.card(kept.rivers), player.progress_in(kept.rivers))
  is_over = progress.round == kept.rivers.round_count()
  what = if kept.rivers is :scribble(scribble) { "The {scribble.name}" } else { "Ten rivers" }
  title = "{what}, with {kept.friends.map(friend => friend.name).join(", ")}"
  how = if is_over {
    winners(standings(own, kept.friends))
  } else {
    "Round {progress.round + 1} of {kept.rivers.round_count()}"
  }

  action = if is_over { "Standings" } else { "Carry on" }

  <li>
    <div>
      <strong>{title}</strong>
      <small>"{how} · {running_totals(own, kept.friends, progress)}"</small>
    </div>
    <a class="button" href="#kept={kept.rivers.id()}" aria-label="{action}: {title}">{action}</a>
  </li>
}
