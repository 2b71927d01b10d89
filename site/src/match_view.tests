import test_tabs { BrowserTab, css, open_tab }
import ./friends { address_of, exact_link, hook_answered }
import ./logbooks { logbook_at, old_logbook }
import ./playing {
  add_player, choose_player, guess_links, guess_percent, play_percents, remove_match,
}
import ./reading { headline, listed, match_link, saved_book, saved_sightings, standing_rows }
import ./tabs { still_tab }

with test_tabs

fn totals(tab: BrowserTab) -> Text { tab.texts(css(".totals")).join("") }

test "a link says whose it is, and nothing is kept until the first guess" {
  tab = still_tab(address_of(exact_link("Ann", 7)))
  expect tab.is_visible("A match from Ann") and tab.is_visible("Ribbon only")
  expect not tab.is_visible("Flag") and tab.stored(:local, "logbook") is none
  guess_percent(tab, 90)
  expect totals(tab) == "You 0 · Ann 0" and saved_book(tab).player().matches.size == 1
  tab.click("Next river")
  expect totals(tab) == "You 80 · Ann 100"
}

test "partway through, a second friend is added and play carries on, beside another match" {
  (anns, cys, dees) = (exact_link("Ann", 7), exact_link("Cy", 7), exact_link("Dee", 8))
  tab = still_tab(address_of(anns))
  play_percents(tab, [100, 100])
  tab.visit(address_of(dees))
  play_percents(tab, [100])
  tab.visit(address_of(cys))
  expect tab.is_visible("A match from Cy") and tab.is_visible("Round 3 of 10")
  tab.visit(address_of(anns))
  tab.reload()
  expect totals(tab) == "You 200 · Ann 200 · Cy 200" and not tab.is_visible(css(".notice"))

  var other = copy cys
  other.card.guesses[9].given = 1
  tab.visit(address_of(other))
  expect tab.has_text(css(".notice"), "Cy already has a result")
  tab.visit(address_of(dees))
  expect totals(tab) == "You 100 · Dee 100" and saved_sightings(tab).size == 3
}

test "two tabs on one match end with one guess, even if one missed it" {
  first = still_tab(address_of(exact_link("Ann", 7)))
  play_percents(first, [100])
  unanswered = first.stored(:local, "logbook")
  second = still_tab(address_of(exact_link("Cy", 7)))
  guess_percent(first, 90)
  expect headline(second) == "10% short" and totals(first) == "You 100 · Ann 100 · Cy 100"
  second.close()

  answered = first.stored(:local, "logbook")
  first.store(:local, "logbook", unanswered)
  first.store(:local, "logbook", answered, is_heard: false)
  guess_percent(first, 100)
  expect headline(first) == "10% short" and first.stored(:local, "logbook") == answered
}

test "a link for the journey that's on Play carries that on, and doesn't start it again" {
  tab = still_tab("/#record")
  tab.store(:local, "logbook", logbook_at(7, 2))
  tab.visit(address_of(exact_link("Ann", 7)))
  expect tab.is_visible("Round 3 of 10") and totals(tab) == "You 200 · Ann 200"
  play_percents(tab, [100])
  tab.click("Play")
  expect tab.texts(css(".cartouche")) == ["Round 4 of 10 · 300 points"]
}

test "a scribble's match has a verdict once, and then standings, for each player by themselves" {
  tab = still_tab(address_of(hook_answered("Bob", :flag, 315)))
  expect tab.is_visible("Flag only") and headline(tab) == "Where is halfway down the Hook?"
  guess_links(tab, 300)
  expect headline(tab) == "Spot on!" and tab.is_visible("Send as a match")
  if each(true, false) { tab.click("See standings") } else { tab.reload() }
  expect standing_rows(tab) == ["1 You 100", "2 Bob 90"] and tab.is_visible("You win")
  expect tab.texts(css(".curls")) == ["No figure yet", "No figure yet"]
  add_player(tab, "Cy")
  expect headline(tab) == "Where is halfway down the Hook?"
}

test "a match goes on when nothing can be saved" {
  tab = still_tab("/#record")
  tab.set_storage_full(true)
  tab.visit(address_of(exact_link("Ann", 7)))
  play_percents(tab, [100])
  expect totals(tab) == "You 100 · Ann 100"
  tab.click("Record")
  tab.back()
  expect totals(tab) == "You 100 · Ann 100"
}

test "a player's own link, before anyone has answered, shows only their own row" {
  tab = open_tab("/")
  tab.store(:local, "logbook", old_logbook)
  tab.visit(match_link(tab))
  expect standing_rows(tab) == ["1 Dee that's you 884"]
    and tab.is_visible("Nobody has answered yet")
  expect tab.stored(:local, "logbook") == old_logbook
}

test "a tab that's still showing a link doesn't put its removed match back" {
  set_time_limit(120s)
  record = still_tab("/#record")
  record.store(:local, "logbook", old_logbook)
  bobs = exact_link("Bob", 41)
  var clashing = copy bobs
  clashing.card.guesses[9].given = 1
  (first, second) = (still_tab(address_of(bobs)), still_tab(address_of(clashing)))
  if each(false, true) { first.hide() }
  remove_match(record, "Ten rivers, with Bob")
  expect listed(record).is_empty()

  choose_player(record, "Eli")
  choose_player(record, "Dee")
  first.show()
  record.reload()
  expect listed(record).is_empty()
  expect first.is_visible("Bob wins") and second.is_visible("Bob wins")

  second.close()
  first.reload()
  expect listed(record) == ["Ten rivers, with Bob"]
}

test "a link or a guess brings a removed match back, from where the player had got to" {
  set_time_limit(120s)
  (anns, cys) = (address_of(exact_link("Ann", 7)), address_of(exact_link("Cy", 7)))
  tab = still_tab(anns)
  play_percents(tab, [100])
  tab.visit(cys)
  record = still_tab("/#record")
  remove_match(record, "Ten rivers, with Ann, Cy")
  expect listed(record).is_empty()

  is_by_link = each(true, false)
  if is_by_link { tab.visit(anns) } else { guess_percent(tab, 90) }
  expect record.texts(css(".matches small"))
    == ["Round 2 of 10 · You 100 · {if is_by_link { "Ann" } else { "Cy" }} 100"]
  expect saved_sightings(tab).size == if is_by_link { 1 } else { 2 }
}

test "pressing things at random in a match never breaks the page" {
  set_time_limit(120s)
  link = each(exact_link("Ann", 7), hook_answered("Bob", :flag, 315))
  tab = still_tab(address_of(link))
  guess_percent(tab, 90)
  tab.run_random_steps(40)
}
