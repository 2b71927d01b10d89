// Shows how much tight curls shorten a river in the player's mind, and in everyone else's.
import fields
import extra/data_table
import ./match_list_view { MatchList }
import ./person { Person }
import ./record { fewest_sightings, percent, shares, shortening, typical_share }
import ./record_figures { Chart, Specimens }
import ./state

pub view RecordView() {
  player = state.player

  <main class="sheet">
    <hgroup>
      <h2>{finding(player)}</h2>
      <p>{basis(player)}</p>
    </hgroup>
    <div class="columns">
      <section class="stack">
        <h3>"Two rivers of the same length"</h3>
        <Specimens sightings={player.sightings}/>
      </section>
      <section class="stack">
        <h3>"Every ribbon, against its river's true length"</h3>
        <Chart sightings={player.sightings}/>
        <p class="muted">
          "A dot below the blue line is a ribbon that fell short. Dashes mark the median, and whatever is off the scale is at its edge."
        </p>
      </section>
    </div>
    <MatchList player={player}/>
    <Everyone people={state.book.people}/>
  </main>
}

fn finding(person: Person) -> Text {
  whose = if person.name == "You" { "your" } else { "{person.name}'s" }
  amount =
    shortening(person.sightings) else return "Do tight curls shorten a river in {whose} mind?"
  if amount == 0 { return "Tight curls make no difference in {whose} mind" }
  "Tight curls {if amount > 0 { "shorten" } else { "lengthen" }} a river by {amount.abs()}% in {whose} mind"
}

fn basis(person: Person) -> Text {
  (gentle, tight) = (shares(person.sightings, :gentle).size, shares(person.sightings, :tight).size)
  if min(gentle, tight) >= fewest_sightings {
    return "That compares the ribbons for {tight} tightly curled rivers with those for {gentle} gentle ones. More journeys make it surer."
  }

  "It takes ribbons for {fewest_sightings} gentle rivers and {fewest_sightings} tightly curled ones to tell, and one journey has enough. So far there are {gentle} and {tight}."
}

data Row { name: Text, ribbons: Int, gentle: Int?, tight: Int?, shortening: Int?, best: Int? }
Row is fields.Fields

fn Row.new(person: Person) -> Row {
  Row {
    name: person.name,
    ribbons: person.sightings.size,
    gentle: typical_share(person.sightings, :gentle).map(percent),
    tight: typical_share(person.sightings, :tight).map(percent),
    shortening: shortening(person.sightings),
    best: person.best,
  }
}

fn figure(value: Int?, unit: Str) -> Text {
  if value is some(number) { "{number}{unit}" } else { "–" }
}

view Everyone(people: List<Person>) {
  live columns = [
    data_table.column("name", "Player"),
    data_table.column("ribbons", "Ribbons", numeric: true),
    data_table.column("gentle", "Gentle rivers look", numeric: true),
    data_table.column("tight", "Tight rivers look", numeric: true),
    data_table.column("shortening", "Curls shorten by", numeric: true),
    data_table.column("best", "Best journey", numeric: true),
  ]
  live table =
    data_table.table(people.map(person => Row(person)), row => row.name, @columns, is_paged: false)

  <section class="stack">
    <h3>"Everyone who plays here"</h3>
    <data_table.Table table={@table} label="Everyone's record">
      view cell(row, field) {
        match field {
          "gentle" => "{figure(row.gentle, "%")}"
          "tight" => "{figure(row.tight, "%")}"
          "shortening" => "{figure(row.shortening, "%")}"
          "best" => "{figure(row.best, "")}"
          else => "{@table.cell_text(row, field)}"
        }
      }
    </data_table.Table>
  </section>
}
