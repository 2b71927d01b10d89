import json
import test_tabs { BrowserTab, css }
import ./fitting { expect_apart, expect_inside, small_phone }
import ./friends { address_of, exact_link, hook_answered }
import ./logbook { Logbook }
import ./logbooks { logbook_of, old_logbook }
import ./person { Name }
import ./playing { add_player, choose_player, guess_links, guess_percent, remove_match }
import ./reading { headline, listed, saved_book, standing_rows }
import ./tabs { record_of, still_tab }

with test_tabs

test "Record lists matches newest first, and each opens its standings or carries on" {
  set_time_limit(120s)
  tab = still_tab("/#record")
  tab.store(:local, "logbook", old_logbook)
  expect tab.has_text(css("main"), "There are none yet") and tab.count(css(".matches")) == 0
  tab.visit(address_of(exact_link("Ann", 7)))
  guess_percent(tab, 90)
  tab.click("Next river")
  guess_percent(tab, 100)
  tab.visit(address_of(exact_link("Bob", 41)))
  tab.visit(address_of(hook_answered("Cy", :ribbon, 540)))
  guess_links(tab, 600)
  tab.visit(address_of(exact_link("Flo", 7)))

  tab.click("Record")
  tab.reload()
  expect tab.texts(css(".matches strong"))
    == ["The Hook, with Cy", "Ten rivers, with Bob", "Ten rivers, with Ann, Flo"]
  expect tab.texts(css(".matches small")) == [
    "You win · You 100 · Cy 80",
    "Bob wins · You 884 · Bob 1000",
    "Round 2 of 10 · You 80 · Ann 100 · Flo 100",
  ]
  expect tab.texts(css("tbody td:first-child")) == ["Dee", "Eli"]

  tab.click("Standings: The Hook, with Cy")
  expect standing_rows(tab) == ["1 Dee that's you 100", "2 Cy 80"]
  tab.back()
  tab.click("Carry on: Ten rivers, with Ann, Flo")
  expect headline(tab) == "Spot on!" and tab.is_visible("A match from Ann")
  tab.click("Next river")
  guess_percent(tab, 100)
  expect tab.is_visible("Round 3 of 10") and tab.has_text(css(".of-rival"), "Ann's pick")
  add_player(tab, "Gus")
  expect tab.is_visible("This match isn't here")
}

test "the list and the standings fit a phone, with many friends who have long names" {
  set_time_limit(120s)
  tab = still_tab("/#record")
  tab.store(:local, "logbook", old_logbook)
  var link = exact_link("Ann", 41)
  for friend in 10..40 {
    link.card.name = Name("WWWWWWWWWWWWWWWWWWWWWW{friend}")
    tab.visit(address_of(link))
  }

  tab.resize(320, 568)
  expect tab.count(css(".who")) == 31 and not tab.overflows_horizontally(css("html"))
  tab.click("Record")
  expect not tab.overflows_horizontally(css("html"))
  tab.click(css(".matches a"))
  expect tab.bounding_box(css("h2")).y >= 0.0
}

// Eve and Fay each have a match under way with each of these friends. It's Eve's turn.
fn shared_logbook(friends: [Name]) -> Logbook {
  var book = logbook_of("Eve", 100)
  book.join("Fay", 101)
  for name in ["Fay", "Eve"] {
    book.choose(name)
    for seed, friend in friends {
      link = exact_link(friend, seed)
      book.answer(name, :in_match, seed, 0, link.card.guesses[0], 700)
      book.add_friend(name, link)
    }
  }

  book
}

fn friends_listed(tab: BrowserTab) -> Text {
  listed(tab).join(" ").replace("Ten rivers, with ", "")
}

test "a yes removes one match, the rest keep their order, and the focus goes to a neighbor" {
  set_time_limit(120s)
  (removed, rest, focused) = each(
    ("Di", "Cy Bo Al", "Cy"),
    ("Cy", "Di Bo Al", "Bo"),
    ("Bo", "Di Cy Al", "Al"),
    ("Al", "Di Cy Bo", "Bo"),
  )

  tab = record_of(shared_logbook(["Al", "Bo", "Cy", "Di"]))
  remove_match(tab, "Ten rivers, with {removed}")
  expect friends_listed(tab) == rest and tab.is_focused("Carry on: Ten rivers, with {focused}")
  tab.reload()
  expect friends_listed(tab) == rest
}

test "without a yes the match stays, and the focus goes back to its button" {
  set_time_limit(120s)
  tab = record_of(shared_logbook(["Al", "Bo"]))
  tab.click("Remove: Ten rivers, with Al")
  expect tab.has_text(css("dialog"), "Ten rivers, with Al")
  expect tab.has_text(css("dialog"), "Round 1 of 10 · You 0 · Al 0")
  match each(0..3) {
    0 => tab.click("Cancel")
    1 => tab.press("escape")
    else => tab.press("enter")
  }

  expect friends_listed(tab) == "Bo Al" and tab.is_focused("Remove: Ten rivers, with Al")
  expect tab.stored(:local, "logbook") == json.encode(shared_logbook(["Al", "Bo"]))
}

test "the question goes if another tab changes the player, or removes that match" {
  set_time_limit(120s)
  (tab, other) = (record_of(shared_logbook(["Al", "Bo"])), still_tab("/#record"))
  tab.click("Remove: Ten rivers, with Al")
  expect tab.is_visible("Remove this match?")
  choose_player(other, "Fay")
  expect not tab.is_visible("Remove this match?")
  choose_player(other, "Eve")
  expect tab.stored(:local, "logbook") == json.encode(shared_logbook(["Al", "Bo"]))

  tab.click("Remove: Ten rivers, with Al")
  remove_match(other, "Ten rivers, with Al")
  expect not tab.is_visible("Remove this match?") and friends_listed(tab) == "Bo"
}

test "two tabs that ask at once each remove their own match" {
  set_time_limit(120s)
  (tab, other) = (record_of(shared_logbook(["Al", "Bo", "Cy"])), still_tab("/#record"))
  tab.click("Remove: Ten rivers, with Cy")
  remove_match(other, "Ten rivers, with Bo")
  tab.click(css("dialog button", text: "Remove"))
  expect friends_listed(other) == "Al" and tab.is_focused("Carry on: Ten rivers, with Al")
}

test "a yes removes nothing in a tab that missed a change of player" {
  tab = record_of(shared_logbook(["Al"]))
  var book = saved_book(tab)
  book.choose("Fay")
  tab.click("Remove: Ten rivers, with Al")
  tab.store(:local, "logbook", json.encode(book), is_heard: false)
  tab.click(css("dialog button", text: "Remove"))
  expect saved_book(tab) == book
}

test "on a phone, both buttons and both answers are whole and clear of the longest names" {
  set_time_limit(120s)
  tab = still_tab("/#record")
  tab.store(:local, "logbook", old_logbook)
  tab.resize(320, 568)
  var link = exact_link("Ann", 41)
  for friend in 0..each(1, 4, 30) {
    link.card.name = Name("WWWWWWWWWWWWWWWWWWWWWW{10 + friend}")
    tab.visit(address_of(link))
  }

  tab.click("Record")
  parts = tab.bounding_boxes(css(".matches :is(strong, small, a, button)"))
  expect parts.size == 4 and not tab.overflows_horizontally(css("html, .matches, .matches *"))
  for part in parts { expect part.x >= 0.0 and part.x + part.width <= 320.0 }
  expect_apart(parts)

  for answer in ["Cancel", "Remove"] {
    tab.click(css(".matches button"))
    expect not tab.overflows_horizontally(css("html, dialog, dialog *"))
    expect_inside([tab.bounding_box(css("dialog button", text: answer))], small_phone)
    tab.click(css("dialog button", text: answer))
  }

  expect listed(tab).is_empty()
}
