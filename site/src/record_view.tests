import test_tabs { css, open_tab }
import ./playing { choose_player, play_rounds }
import ./reading { drawn, measured, number }
import ./tabs { still_tab }

with test_tabs

// Ada sees gentle rivers at 90% and tight ones at 72%. Bo sees them at 100% and 110%.
const two_people = """
  \{"people": [
    \{"name": "Ada", "seed": 1, "best": 812, "sightings": [
      \{"turning": 720, "given": 880, "actual": 1000},
      \{"turning": 720, "given": 920, "actual": 1000},
      \{"turning": 1440, "given": 1250, "actual": 1000},
      \{"turning": 3240, "given": 1050, "actual": 1500},
      \{"turning": 3240, "given": 1080, "actual": 1500},
      \{"turning": 9000, "given": 4000, "actual": 1500}]},
    \{"name": "Bo", "seed": 2, "sightings": [
      \{"turning": 720, "given": 1000, "actual": 1000},
      \{"turning": 720, "given": 1000, "actual": 1000},
      \{"turning": 3240, "given": 1100, "actual": 1000},
      \{"turning": 3240, "given": 1100, "actual": 1000}]}]}
  """

test "the record says how much curls shorten a river, for the player and for everyone" {
  tab = still_tab("/#record", logbook: two_people)
  expect tab.texts(css("h2")) == ["Tight curls shorten a river by 20% in Ada's mind"]
  expect tab.has_text(css("hgroup"), "for 3 tightly curled rivers with those for 2 gentle ones")
  expect tab.texts(css("figcaption"))
    == ["Gentle bends: 100 km looks like 90 km.", "Tight curls: 100 km looks like 72 km."]
  expect tab.texts(css("tbody td"))
    == ["Ada", "6", "90%", "72%", "20%", "812", "Bo", "4", "100%", "110%", "-10%", "–"]
}

test "each specimen is as long as its straight line, and its ribbon is the share that's seen" {
  tab = still_tab("/#record", logbook: two_people)
  for (figure, share) in [(".specimen-gentle", 0.9), (".specimen-tight", 0.72)] {
    straight = measured(drawn(tab, "{figure} .straight"))
    expect measured(drawn(tab, "{figure} .river:not(.straight)")).is_near(straight, 0.5)
    expect number(tab.attribute(css("{figure} .silk"), "width")).is_near(straight * share, 0.01)
  }
}

test "a dot is level with its percentage and over its circles, or else at the chart's edge" {
  tab = still_tab("/#record", logbook: two_people)
  expect tab.count(css(".dot")) == 6
  (winding, wild) = (css(".dot:nth-of-type(3)"), css(".dot:nth-of-type(6)"))
  (three, six) = (
    number(tab.attribute(css("text", text: "3"), "x")),
    number(tab.attribute(css("text", text: "6"), "x")),
  )
  expect number(tab.attribute(winding, "cx")).is_near(three + (six - three) / 3.0, 0.01)
  expect number(tab.attribute(winding, "cy"))
    .is_near(number(tab.attribute(css("text", text: "125%"), "y")), 4.01)
  expect number(tab.attribute(wild, "cy"))
    .is_near(number(tab.attribute(css("text", text: "175%"), "y")), 4.01)
  expect tab.attribute(wild, "cx") == tab.attribute(css("text", text: "12"), "x")
}

test "an empty record says what it needs" {
  tab = open_tab("/#record")
  expect tab.texts(css("h2")) == ["Do tight curls shorten a river in your mind?"]
  expect tab.texts(css("tbody td")) == ["You", "0", "–", "–", "–", "–"]
  expect tab.count(css(".dot")) == 0 and tab.count(css(".silk")) == 0
}

test "one journey's ribbons are enough for a record, as its words promise" {
  set_time_limit(120s)
  tab = still_tab()
  play_rounds(tab, 10)
  tab.click("See your record")
  expect tab.count(css(".dot")) == 5
  expect tab.has_text(css("hgroup"), "for 2 tightly curled rivers with those for 2 gentle ones")
}

test "a player whom curls fool the other way is told so, and their medians are marked" {
  tab = still_tab("/#record", logbook: two_people)
  choose_player(tab, "Bo")
  expect tab.texts(css("h2")) == ["Tight curls lengthen a river by 10% in Bo's mind"]
  expect tab.count(css(".typical")) == 2
  for (line, dot) in [(1, 1), (2, 3)] {
    median = css(".typical:nth-of-type({line})")
    level = tab.attribute(css(".dot:nth-of-type({dot})"), "cy")
    expect tab.attribute(median, "y1") == level and tab.attribute(median, "y2") == level
  }
}

test "a player who sees both kinds alike is told that curls make no difference" {
  tab = open_tab("/#record")
  tab.store(:local, "logbook", two_people.replace("1100", "1004"))
  choose_player(tab, "Bo")
  expect tab.texts(css("h2")) == ["Tight curls make no difference in Bo's mind"]
}
