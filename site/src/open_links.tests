// Replies that are open in several tabs. A test's tabs take turns, so `overwrite` stands in for a
// save at the same moment.
import json
import random
import test_tabs { BrowserTab, css, open_tab, wait }
import ./doodles { scribbled }
import ./friends { address_of, exact_guesses, exact_link, link_with }
import ./journey
import ./logbook { Logbook }
import ./logbooks { log_guesses, logbook_of }
import ./person { Name }
import ./playing { choose_player, remove_match }
import ./reading { headline, listed, saved_book, standing_rows }
import ./score { Guess }
import ./scribble { Scribble }
import ./tabs { record_of }

with test_tabs

// Eve has finished journeys 1 and 2, and has no matches. Fay hasn't played.
fn eve_and_fay(turn: Str) -> Logbook {
  var book = logbook_of("Eve", 1)
  for seed in 1..=2 {
    log_guesses(edit book, seed, exact_guesses(journey.rounds(seed)))
    book.set_out("Eve", seed + 1)
  }

  book.join("Fay", 9)
  book.choose(turn)
  book
}

// A tab that hadn't heard of anything since `book` saves over it.
fn overwrite(tab: BrowserTab, book: Logbook) { tab.store(:local, "logbook", json.encode(book)) }

test "a reply is saved again if another tab's save has gone over it" {
  set_time_limit(120s)
  record = record_of(eve_and_fay("Eve"))
  var unaware = saved_book(record)
  unaware.add_friend("Eve", exact_link("Cy", 2))
  bobs = open_tab(address_of(exact_link("Bob", 1)))
  overwrite(record, unaware)
  wait(2s)
  bobs.close()
  record.reload()
  expect listed(record).sorted() == ["Ten rivers, with Bob", "Ten rivers, with Cy"]
}

test "replies that were opened on Fay's turn are Eve's once it's hers" {
  set_time_limit(120s)
  record = record_of(eve_and_fay("Fay"))
  tabs = [exact_link("Bob", 1), exact_link("Cy", 2)].map(link => open_tab(address_of(link)))
  choose_player(record, "Eve")
  wait(2s)
  for tab in tabs { tab.close() }
  record.reload()
  expect listed(record).sorted() == ["Ten rivers, with Bob", "Ten rivers, with Cy"]
  choose_player(record, "Fay")
  expect listed(record).is_empty()
}

test "so is a reply about a scribble that Eve has guessed, though it asked Fay for a guess" {
  set_time_limit(120s)
  scribble = scribbled([(0.0, 0.0), (0.0, 400.0)], name: "Scribble")
  var book = eve_and_fay("Eve")
  book.visit("Eve", scribble.id(), Guess { kind: :flag, given: 200, actual: 400 }, 0)
  book.choose("Fay")
  record = record_of(book)
  flag = Guess { kind: :flag, given: 180, actual: 400 }
  bobs = open_tab(address_of(link_with("Bob", :scribble(scribble), [flag])))
  expect headline(bobs) == "Where is halfway down the Scribble?"
  choose_player(record, "Eve")
  wait(2s)
  bobs.close()
  record.reload()
  expect listed(record) == ["The Scribble, with Bob"]
  expect record.texts(css(".matches small")) == ["You win · You 100 · Bob 80"]
  choose_player(record, "Fay")
  expect listed(record).is_empty()
}

test "Dee's reply doesn't bring back Bob, whose tab was left open, until that's reloaded" {
  set_time_limit(120s)
  record = record_of(eve_and_fay("Eve"))
  bobs = open_tab(address_of(exact_link("Bob", 1)))
  remove_match(record, "Ten rivers, with Bob")
  _ = open_tab(address_of(exact_link("Dee", 1)))
  wait(10s)
  record.reload()
  expect listed(record) == ["Ten rivers, with Dee"]
  record.click("Standings: Ten rivers, with Dee")
  expect standing_rows(record) == ["1 Eve that's you 1000", "1 Dee 1000"]
  record.click("Record")
  bobs.reload()
  expect listed(record) == ["Ten rivers, with Dee, Bob"]
}

data Answer { friend: Name, seed: Int }

const replies = [
  Answer { friend: "Bob", seed: 1 },
  Answer { friend: "Cy", seed: 2 },
  Answer { friend: "Dee", seed: 1 },
]

fn eves_friends(tab: BrowserTab) -> List<Name> {
  matches = saved_book(tab).people[0].matches.values()
  matches.flat_map(kept => kept.friends.map(card => card.name)).sorted()
}

// Each reply has a tab, which is never closed. Any save that a tab makes by itself may be lost.
test "in any order, Eve has just the replies that were opened since she last removed their match" {
  set_time_limit(240s)
  var rng = random.new(each(0..4)), opened = Set<Name>(), turn = "Eve"
  record = record_of(eve_and_fay(turn))
  tabs = replies.map(_ => open_tab("/#record"))
  addresses = replies.map(reply => address_of(exact_link(reply.friend, reply.seed)))
  for _ in 0..20 {
    which = rng.below(replies.size)
    var unaware = saved_book(record)
    rivals = replies.filter(other => other.seed == replies[which].seed)
    title = listed(record).first_where(title => title.contains(replies[which].friend))
    if rng.chance(if turn == "Eve" { 0.15 } else { 0.4 }) {
      turn = if turn == "Eve" { "Fay" } else { "Eve" }
      choose_player(record, turn)
      unaware.choose(turn)
    } else if title is some(removed) and rng.chance(0.7) {
      remove_match(record, removed)
      for rival in rivals { _ = opened.swap_remove(rival.friend) }
      unaware = saved_book(record)
    } else {
      tabs[which].click("Record")
      tabs[which].visit(addresses[which])
      opened.add(replies[which].friend)
    }

    for _ in 0..rng.below(3) { overwrite(record, unaware) }
    wait(2s)
    if turn == "Eve" {
      expect eves_friends(record)
        == replies.map(reply => reply.friend).filter(name => opened.has(name))
    }

    expect saved_book(record).people[1].matches.is_empty()
  }
}

test "a tab that slept through its match's listing and removal doesn't bring it back" {
  set_time_limit(120s)
  address = address_of(exact_link("Bob", 1))
  record = record_of(eve_and_fay("Fay"))
  sleeper = open_tab("/#record", browser: "one that hears nothing")
  overwrite(sleeper, saved_book(record))
  sleeper.visit(address)

  choose_player(record, "Eve")
  open_tab(address).close()
  remove_match(record, "Ten rivers, with Bob")
  overwrite(sleeper, saved_book(record))
  wait(10s)
  expect sleeper.is_visible("Playing as Eve") and eves_friends(sleeper).is_empty()
}

test "a link that's opened after a removal is kept, even by a tab that missed the removal" {
  set_time_limit(120s)
  tab = record_of(eve_and_fay("Eve"))
  tab.visit(address_of(exact_link("Bob", 1)))
  tab.click("Record")
  var book = saved_book(tab)
  book.remove_match("Eve", "journey-1")
  tab.store(:local, "logbook", json.encode(book), is_heard: false)
  tab.back()
  expect eves_friends(tab) == ["Bob"]
}

test "replies that were saved over as their tabs closed are all taken in by the next page" {
  set_time_limit(120s)
  record = record_of(eve_and_fay("Eve"))
  unaware = saved_book(record)
  for reply in replies[..2] {
    open_tab(address_of(exact_link(reply.friend, reply.seed))).close()
  }

  overwrite(record, unaware)
  choose_player(record, "Fay")
  record.reload()
  wait(1h)
  expect listed(record).is_empty()
  choose_player(record, "Eve")
  expect eves_friends(record) == ["Bob", "Cy"]
  wait(10s)
  expect record.stored_keys(:local) == ["logbook"]
}

test "a reply that's still in the inbox doesn't outlast its match" {
  set_time_limit(120s)
  record = record_of(eve_and_fay("Eve"))
  open_tab(address_of(exact_link("Bob", 1))).close()
  remove_match(record, "Ten rivers, with Bob")
  expect record.stored_keys(:local).size == 2
  record.reload()
  wait(10s)
  expect listed(record).is_empty() and record.stored_keys(:local) == ["logbook"]
}
