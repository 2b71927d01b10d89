// The end of a match: everyone's points and places, and the link to send back.
import fields
import extra/data_table
import ./journey { Round }
import ./match_wording
import ./matches { Rivers, Scorecard }
import ./person { is_unnamed }
import ./send_view { MatchLink }
import ./standings { Standing, standings }
import ./state

pub view Standings(rivers: Rivers, rounds: List<Round>, friends: List<Scorecard>, notice: Text?) {
  live rows = standings(state.player.card(rivers), friends)

  <main class="sheet">
    <hgroup>
      <h2>{match_wording.winners(@rows)}</h2>
      <p>
        if rivers is :scribble(scribble) {
          "A match on the {scribble.name}."
        } else {
          "A match of ten rivers."
        }
        if @rows[0].place is none {
          " The flag scores more easily than the ribbon, so there are no places."
        }
      </p>
    </hgroup>
    if notice is some(words) { <p class="alert warning" role="alert">{words}</p> }
    <Results standings={@rows} round_count={rounds.size}/>
    <section class="stack">
      <h3>"Send your result back, or on to another friend"</h3>
      <MatchLink rivers={rivers} rounds={rounds}/>
    </section>
  </main>
}

// A name doesn't tell rows apart, since a friend may have the player's.
data Row { position: Int }
Row is fields.Fields

view Results(standings: List<Standing>, round_count: Int) {
  live has_places = standings[0].place is not none
  live is_journey = round_count > 1
  live columns = [
    data_table.column("name", "Player", cell_class: "wrap", has_data: false),
    data_table.column("place", "Place", hidden: not @has_places, width: 72, has_data: false),
    data_table.column("total", "Total", width: 80, has_data: false),
    data_table.column(
      "rounds",
      "Points by round",
      hidden: not @is_journey,
      width: 420,
      has_data: false,
    ),
    data_table.column("tool", "Tool", hidden: @is_journey or @has_places, has_data: false),
    data_table.column("curls", "Tight curls", cell_class: "wrap", has_data: false),
  ]
  live table = data_table.table(
    List.filled_by(standings.size, position => Row { position }),
    row => "{row.position}",
    @columns,
    is_paged: false,
  )

  <data_table.Table table={@table} label="Standings" class="in-pane">
    view cell(row, field) {
      standing = standings.get(row.position) else return
      match field {
        "name" => <Who standing={standing}/>
        "place" => <span class="place">
          if standing.place is some(place) { "{place}" }
        </span>
        "total" => <strong class="total">"{standing.total}"</strong>
        "rounds" => <ByRound card={standing.card} shows_tools={not @has_places}/>
        "tool" => <span class="tool">{standing.card.guesses[0].kind.name}</span>
        else => <span class="curls">{match_wording.curls(standing.card.shortening)}</span>
      }
    }
  </data_table.Table>
}

view Who(standing: Standing) {
  <span class="who" class.own={standing.is_own}>
    {standing.card.name}
    if standing.is_own and not is_unnamed(standing.card.name) {
      " " <span class="badge primary">"that's you"</span>
    }
  </span>
}

view ByRound(card: Scorecard, shows_tools: Bool) {
  <ol class="by-round">
    for i, guess in card.guesses key i {
      <li>
        <small aria-hidden="true">"{i + 1}"</small>
        <span class="round-points">"{guess.points()}"</span>
        if shows_tools { <small class="tool">{guess.kind.name}</small> }
      </li>
    }
  </ol>
}
