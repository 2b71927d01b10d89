// Taking matches off Record's list, from start to end. The case of a phone is in
// match_list_view.tests.
import test_tabs { BrowserTab, css, role }
import ./doodles { hook }
import ./friends { address_of, exact_guesses, exact_link, hook_answered, link_with }
import ./journey
import ./logbook { Logbook }
import ./logbooks { log_guesses, logbook_of }
import ./playing { choose_player, guess_percent, remove_match }
import ./reading { listed, match_link, saved_book, standing_rows }
import ./score { Guess }
import ./tabs { record_of, still_tab }

with test_tabs

// These begin with the given percentages of the right answers, and are exact after that.
fn guesses_at(seed: Int, percents: [Int]) -> List<Guess> {
  var guesses = exact_guesses(journey.rounds(seed))
  for i, percent in percents { guesses[i].given = (guesses[i].given * percent + 50) / 100 }
  guesses
}

fn statuses(tab: BrowserTab) -> List<Text> { tab.texts(css(".matches small")) }

fn anns_logbook() -> Logbook {
  var book = logbook_of("Ann", 1)
  log_guesses(edit book, 1, guesses_at(1, [90, 90])[..4])
  log_guesses(edit book, 2, guesses_at(2, [65]))
  book.add_friend("Ann", link_with("Bob", :journey(2), guesses_at(2, [90])))
  log_guesses(edit book, 3, guesses_at(3, [])[..2])
  book.add_friend("Ann", link_with("Cy", :journey(3), guesses_at(3, [90, 90])))
  book.visit("Ann", hook().id(), Guess { kind: :ribbon, given: 660, actual: 600 }, 90)
  book.add_friend("Ann", hook_answered("Bob", :ribbon, 540))
  book
}

// All that Record says and draws, apart from its matches.
fn figures(tab: BrowserTab) -> List<Text> {
  tab.texts(css("hgroup, .columns, tbody td"))
    + tab.bounding_boxes(css(".columns circle")).map(dot => "{dot.x}")
}

test "Ann removes her matches one by one, and Play and her record stay as they were" {
  set_time_limit(120s)
  (scribble, cys, bobs) = ("The Hook, with Bob", "Ten rivers, with Cy", "Ten rivers, with Bob")
  tab = record_of(anns_logbook())
  (saved, record) = (tab.stored(:local, "logbook"), figures(tab))
  expect statuses(tab) == [
    "You and Bob share first place · You 80 · Bob 80",
    "Round 3 of 10 · You 200 · Cy 160",
    "Bob wins · You 930 · Bob 980",
  ]
  tab.click("Remove: {cys}")
  expect tab.has_text(css("dialog"), "{cys}. Round 3 of 10 · You 200 · Cy 160")
  tab.press("escape")
  expect listed(tab) == [scribble, cys, bobs] and tab.stored(:local, "logbook") == saved

  (second, third) = (still_tab("/#record"), still_tab("/#record"))
  third.click("Carry on: {cys}")
  expect third.is_visible("Round 3 of 10")
  remove_match(tab, cys)
  expect tab.is_focused("Standings: {bobs}")
  for _ in 0..2 {
    expect listed(tab) == [scribble, bobs] and listed(second) == [scribble, bobs]
    expect third.is_visible("This match isn't here")
    for open in [tab, second, third] { open.reload() }
  }

  remove_match(tab, bobs)
  expect tab.is_focused("Standings: {scribble}")
  expect figures(tab) == record and tab.texts(css("tbody td")).last() == "930"
  tab.press("enter")
  expect standing_rows(tab) == ["1 Ann that's you 80", "1 Bob 80"]
  tab.click("Play")
  expect tab.texts(css(".cartouche")) == ["Round 5 of 10 · 360 points"]

  tab.click("Record")
  remove_match(tab, scribble)
  list = css("section:has(#matches)")
  expect tab.texts(list) == still_tab("/#record", browser: "a new player's").texts(list)
  expect tab.is_focused(role(:heading, "Matches")) and figures(tab) == record
  tab.visit(address_of(exact_link("Dee", 4)))
  guess_percent(tab, 100)
  tab.click("Record")
  expect listed(tab) == ["Ten rivers, with Dee"]
  expect statuses(tab) == ["Round 1 of 10 · You 0 · Dee 0"]
}

test "Eve and Fay have both finished Bob's match, and Eve's yes removes only hers" {
  set_time_limit(120s)
  var book = logbook_of("Fay", 1)
  log_guesses(edit book, 3, guesses_at(3, [90]))
  book.add_friend("Fay", exact_link("Bob", 3))
  book.join("Eve", 2)
  log_guesses(edit book, 3, guesses_at(3, [65]))
  book.add_friend("Eve", exact_link("Bob", 3))
  (tab, other) = (record_of(book), still_tab("/#record"))
  tab.click("Remove: Ten rivers, with Bob")
  expect tab.has_text(css("dialog"), "Bob wins · You 930 · Bob 1000")
  choose_player(other, "Fay")
  expect tab.count(css("dialog")) == 0 and saved_book(tab).people == book.people

  choose_player(tab, "Eve")
  remove_match(tab, "Ten rivers, with Bob")
  expect listed(tab).is_empty() and saved_book(tab).people[0] == book.people[0]
  choose_player(tab, "Fay")
  tab.click("Standings: Ten rivers, with Bob")
  expect standing_rows(tab) == ["1 Bob 1000", "2 Fay that's you 980"]
}

test "Bob removes the match on his own journey, and Play keeps its summary and its link" {
  set_time_limit(120s)
  var book = logbook_of("Bob", 2)
  log_guesses(edit book, 2, guesses_at(2, [90]))
  book.add_friend("Bob", link_with("Ann", :journey(2), guesses_at(2, [65])))
  tab = record_of(book)
  tab.click("Play")
  link = match_link(tab)
  tab.click("Record")
  remove_match(tab, "Ten rivers, with Ann")
  expect listed(tab).is_empty()
  tab.click("Play")
  expect tab.is_visible("980 points out of 1000") and match_link(tab) == link
}

test "an older logbook lists two matches with one title, and the older of them can be removed" {
  tab = still_tab("/#record")
  tab.store(:local, "logbook", two_with_bob)
  tab.reload()
  expect not tab.is_visible(css(".loss"))
  expect listed(tab) == ["Ten rivers, with Bob", "Ten rivers, with Bob"]
  tab.click(css(".matches li:last-child button"))
  expect tab.has_text(css("dialog"), "Ten rivers, with Bob. Bob wins · You 884 · Bob 1000")
  tab.click(css("dialog button", text: "Remove"))
  expect statuses(tab) == ["Bob wins · You 980 · Bob 1000"]
}

// The page saved this before a match could be removed.
const two_with_bob =
  `{"people":[{"name":"Dee","seed":41,"round":10,"guesses":[{"kind":"ribbon","given":1573,`
    + `"actual":1573},{"kind":"ribbon","given":940,"actual":960},{"kind":"pick","given":1140,`
    + `"actual":1140},{"kind":"flag","given":906,"actual":1773},{"kind":"ribbon","given":922,`
    + `"actual":1002},{"kind":"pick","given":1251,"actual":1588},{"kind":"ribbon","given":835,`
    + `"actual":955},{"kind":"flag","given":870,"actual":1701},{"kind":"pick","given":1246,`
    + `"actual":1246},{"kind":"ribbon","given":1549,"actual":1729}],"best":980,`
    + `"sightings":[{"turning":1826,"given":1573,"actual":1573},{"turning":2411,"given":940,`
    + `"actual":960},{"turning":495,"given":922,"actual":1002},{"turning":536,"given":835,`
    + `"actual":955},{"turning":2817,"given":1549,"actual":1729},{"turning":1698,"given":859,`
    + `"actual":954},{"turning":449,"given":1040,"actual":1040},{"turning":770,"given":1276,`
    + `"actual":1276},{"turning":3679,"given":1622,"actual":1622},{"turning":3538,"given":1371,`
    + `"actual":1371}],"visits":{},"other_journeys":[[7,{"round":10,"guesses":[{"kind":"ribbon",`
    + `"given":859,"actual":954},{"kind":"ribbon","given":1040,"actual":1040},{"kind":"pick",`
    + `"given":1354,"actual":1354},{"kind":"flag","given":690,"actual":1380},{"kind":"ribbon",`
    + `"given":1276,"actual":1276},{"kind":"pick","given":1590,"actual":1590},{"kind":"ribbon",`
    + `"given":1622,"actual":1622},{"kind":"flag","given":728,"actual":1456},{"kind":"pick",`
    + `"given":1294,"actual":1294},{"kind":"ribbon","given":1371,"actual":1371}]}]],`
    + `"matches":{"journey-41":{"rivers":{"journey":41},"friends":[{"name":"Bob",`
    + `"guesses":[{"kind":"ribbon","given":1573,"actual":1573},{"kind":"ribbon","given":960,`
    + `"actual":960},{"kind":"pick","given":1140,"actual":1140},{"kind":"flag","given":886,`
    + `"actual":1773},{"kind":"ribbon","given":1002,"actual":1002},{"kind":"pick","given":1588,`
    + `"actual":1588},{"kind":"ribbon","given":955,"actual":955},{"kind":"flag","given":850,`
    + `"actual":1701},{"kind":"pick","given":1246,"actual":1246},{"kind":"ribbon","given":1729,`
    + `"actual":1729}]}]},"journey-7":{"rivers":{"journey":7},"friends":[{"name":"Bob",`
    + `"guesses":[{"kind":"ribbon","given":954,"actual":954},{"kind":"ribbon","given":1040,`
    + `"actual":1040},{"kind":"pick","given":1354,"actual":1354},{"kind":"flag","given":690,`
    + `"actual":1380},{"kind":"ribbon","given":1276,"actual":1276},{"kind":"pick","given":1590,`
    + `"actual":1590},{"kind":"ribbon","given":1622,"actual":1622},{"kind":"flag","given":728,`
    + `"actual":1456},{"kind":"pick","given":1294,"actual":1294},{"kind":"ribbon","given":1371,`
    + `"actual":1371}]}]}}},{"name":"Eli","seed":42,"round":0,"guesses":[],`
    + `"sightings":[{"turning":0,"given":540,"actual":600}],"visits":{"395d7a27":{"kind":"ribbon",`
    + `"given":540,"actual":600}},"other_journeys":[],"matches":{}}],"current":0}`
