// Replies that are open in several tabs. A test's tabs take turns, so `overwrite` stands in for a
// save at the same moment.
import json
import test_tabs { BrowserTab, open_tab, wait }
import ./friends { address_of, exact_guesses, exact_link }
import ./journey
import ./logbook { Logbook }
import ./reading { choose_player, listed, remove_match, saved_book, standing_rows }

with test_tabs

// Eve has finished journeys 1 and 2, and has no matches. Fay hasn't played.
fn record_for(player: Str) -> BrowserTab {
  var book = Logbook(1)
  book.rename("You", "Eve")
  for seed in 1..=2 {
    for round, guess in exact_guesses(journey.rounds(seed)) {
      book.answer("Eve", seed, round, guess, 700)
      book.go_on("Eve")
    }

    book.set_out("Eve", seed + 1)
  }

  book.join("Fay", 9)
  book.choose(player)
  tab = open_tab("/#record")
  tab.store(:local, "logbook", json.encode(book))
  tab
}

// A tab that hadn't heard of anything since `book` saves over it.
fn overwrite(tab: BrowserTab, book: Logbook) { tab.store(:local, "logbook", json.encode(book)) }

test "a reply is saved again if another tab's save has gone over it" {
  set_time_limit(120s)
  record = record_for("Eve")
  var unaware = saved_book(record)
  unaware.hear("Eve", exact_link("Cy", 2))
  bobs = open_tab(address_of(exact_link("Bob", 1)))
  overwrite(record, unaware)
  wait(2s)
  bobs.close()
  record.reload()
  expect listed(record).sorted() == ["Ten rivers, with Bob", "Ten rivers, with Cy"]
}

test "replies that were opened on Fay's turn are Eve's once it's hers" {
  set_time_limit(120s)
  record = record_for("Fay")
  replies = [exact_link("Bob", 1), exact_link("Cy", 2)].map(link => open_tab(address_of(link)))
  choose_player(record, "Eve")
  wait(2s)
  for reply in replies { reply.close() }
  record.reload()
  expect listed(record).sorted() == ["Ten rivers, with Bob", "Ten rivers, with Cy"]
  choose_player(record, "Fay")
  expect listed(record).is_empty()
}

test "Dee's reply doesn't bring back Bob, whose tab was left open, until that's reloaded" {
  set_time_limit(120s)
  record = record_for("Eve")
  bobs = open_tab(address_of(exact_link("Bob", 1)))
  remove_match(record, "Ten rivers, with Bob")
  _ = open_tab(address_of(exact_link("Dee", 1)))
  wait(10s)
  record.reload()
  expect listed(record) == ["Ten rivers, with Dee"]
  record.click("Standings: Ten rivers, with Dee")
  expect standing_rows(record) == ["1 Eve that's you 1000", "1 Dee 1000"]
  record.click("Record")
  bobs.reload()
  expect listed(record) == ["Ten rivers, with Dee, Bob"]
}
