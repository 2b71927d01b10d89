import test_tabs { css, open_tab }
import ./playing { guess_anything, press_map }
import ./point { Point }
import ./reading { drawn, headline, number, saved_book, saved_sightings }
import ./record { Sighting }
import ./tabs { still_tab }

with test_tabs

test "a whole journey adds up, is listed at the end, and leads on to another" {
  set_time_limit(120s)
  tab = still_tab()
  var points = List<Text>(), names = List<Text>(), total = 0.0
  for round in 1..=10 {
    guess_anything(tab)
    expect tab.texts(css(".cartouche")) == ["Round {round} of 10 · {total.to_fixed(0)} points"]
    points.extend(tab.texts(css(".points strong")))
    names.push(tab.texts(css(".river-name")).map(label => "{label.cut(',').0}").join(" and "))
    total += number(points[round - 1])
    tab.click(if round < 10 { "Next river" } else { "See how you did" })
  }

  expect tab.texts(css("h2")) == ["{total.to_fixed(0)} points out of 1000"]
  expect tab.texts(css(".log strong")) == points and tab.texts(css(".log h3")) == names
  expect tab.is_visible("That's your best journey so far.")
  tab.click("Set out again")
  expect tab.texts(css(".cartouche")) == ["Round 1 of 10 · 0 points"]
  expect headline(tab) != "How long is the {names[0]}?"
}

test "a ribbon is recorded with the length and the turning of the river that was shown" {
  tab = still_tab()
  tab.store(:local, "logbook", `{"people":[{"name":"A","seed":1}]}`)
  var expected = List<Sighting>()
  for round in journey.rounds(1)[..2] {
    press_map(tab, Point { x: 800.0, y: 480.0 })
    expected.push(Sighting {
      turning: round.rivers()[0].turning(),
      given: number(tab.attribute("Your guess", "aria-valuenow")).to_int_clamped(1, 4000),
      actual: drawn(tab, ".current").size - 1,
    })

    tab.press("enter")
    tab.click("Next river")
  }

  expect saved_sightings(tab) == expected
}

test "a reload gives no second try, and comes back to the same river" {
  tab = still_tab()
  guess_anything(tab)
  verdict = headline(tab)
  tab.reload()
  expect headline(tab) == verdict and not tab.is_visible("Pull it straight")
  tab.click("Next river")
  course = drawn(tab, ".current")
  tab.reload()
  expect drawn(tab, ".current") == course and tab.is_visible("Pull it straight")
}

test "a double click on Next river doesn't answer the next round" {
  tab = still_tab()
  guess_anything(tab)
  tab.double_click("Next river")
  expect tab.has_text(css(".cartouche"), "Round 2 of 10") and tab.is_disabled("Pull it straight")
}

test "two tabs on one round end with the one answer" {
  first = still_tab()
  guess_anything(first)
  first.click("Next river")
  second = still_tab()
  press_map(second, Point { x: 300.0, y: 480.0 })
  guess_anything(first)
  expect headline(second) == headline(first) and not second.is_visible("Pull it straight")
  second.click("Next river")
  expect headline(first) == "Which river is longer?"
}

test "a tab that missed the answer can't replace it" {
  tab = still_tab()
  tab.store(:local, "logbook", `{"people":[{"name":"A","seed":1}]}`)
  guess_anything(tab)
  (verdict, answered) = (headline(tab), tab.stored(:local, "logbook"))
  tab.store(:local, "logbook", `{"people":[{"name":"A","seed":1}]}`)
  tab.store(:local, "logbook", answered, is_heard: false)
  press_map(tab, Point { x: 300.0, y: 480.0 })
  tab.click("Pull it straight")
  expect headline(tab) == verdict and tab.stored(:local, "logbook") == answered
}

test "the game goes on when the logbook is damaged" {
  tab = still_tab()
  tab.store(
    :local,
    "logbook",
    each("\{", `{"people":[]}`, `{"people":[{"name":"A","seed":1,"round":7}]}`),
  )
  tab.reload()
  guess_anything(tab)
  expect tab.is_visible("Next river")
}

test "the game goes on when nothing can be saved" {
  tab = still_tab()
  tab.set_storage_full(true)
  guess_anything(tab)
  tab.press("enter")
  expect tab.has_text(css(".cartouche"), "Round 2 of 10")
}

test "a double click on the pull doesn't skip the verdict" {
  tab = still_tab()
  press_map(tab, Point { x: 800.0, y: 480.0 })
  tab.double_click("Pull it straight")
  expect tab.has_text(css(".cartouche"), "Round 1 of 10") and tab.is_visible("Next river")
}

test "a verdict outlasts damage to the logbook, and erasing that opens the round again" {
  tab = still_tab()
  guess_anything(tab)
  tab.store(:local, "logbook", "")
  expect tab.is_visible("Next river")
  tab.store(:local, "logbook", none)
  expect headline(tab).starts_with("How long is the")
  guess_anything(tab)
  expect tab.is_visible("Next river")
}

test "a journey that's short of the best says so, and says how each guess came out" {
  guesses = [
    `{"kind":"ribbon","given":1100,"actual":1000}`,
    `{"kind":"flag","given":400,"actual":1000}`,
    `{"kind":"pick","given":850,"actual":1000}`,
    `{"kind":"pick","given":1000,"actual":1000}`,
    `{"kind":"ribbon","given":1000,"actual":1000}`,
  ].join(",")

  tab = open_tab("/#record")
  tab.store(
    :local,
    "logbook",
    `{"people":[{"name":"A","seed":1,"round":10,"best":900,"guesses":[`
      + "{guesses},{guesses}"
      + `]}]}`,
  )
  tab.click("Play")
  expect tab.is_visible("820 points out of 1000") and tab.is_visible("Your best is 900.")
  expect tab.texts(css(".log span"))[..5] == [
    "10% too long",
    "20% short of halfway",
    "Picked the shorter",
    "Picked the longer",
    "Spot on!",
  ]
}

test "a pull on Play is dropped if a namesake with another journey has replaced the player" {
  tab = still_tab()
  tab.store(:local, "logbook", `{"people":[{"name":"Ann","seed":25}]}`)
  press_map(tab, Point { x: 800.0, y: 480.0 })
  tab.store(:local, "logbook", `{"people":[{"name":"Ann","seed":26}]}`, is_heard: false)
  expect headline(tab) == "How long is the Ellenne?"
  tab.click("Pull it straight")
  expect headline(tab) == "How long is the Flowedale?"
  ann = copy saved_book(tab).player()
  expect [25, 26].all(seed => ann.progress_on(seed).guesses.is_empty())
  expect ann.sightings.is_empty()
}

test "Next river moves the journey that's on Play, even from a tab that missed a change of it" {
  guessed = `"guesses":[{"kind":"flag","given":500,"actual":1000}]}]}`
  tab = still_tab()
  tab.store(:local, "logbook", `{"people":[{"name":"Ann","seed":25,` + guessed)
  tab.store(:local, "logbook", `{"people":[{"name":"Ann","seed":26,` + guessed, is_heard: false)
  tab.click("Next river")
  expect [25, 26].map(seed => saved_book(tab).player().progress_on(seed).round) == [0, 1]
}
