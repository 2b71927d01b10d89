import test_tabs { css, open_tab }
import ./friends { address_of, exact_link, hook_answered, old_logbook }
import ./reading { add_player, guess_links, guess_percent, headline, standing_rows, still_tab }

with test_tabs

test "Record lists matches newest first, and each opens its standings or carries on" {
  set_time_limit(120s)
  tab = still_tab("/#record")
  tab.store(:local, "logbook", old_logbook)
  expect tab.has_text(css("main"), "There are none yet") and tab.count(css(".matches")) == 0
  tab.visit(address_of(exact_link("Ann", 7)))
  guess_percent(tab, 90)
  tab.click("Next river")
  guess_percent(tab, 100)
  tab.visit(address_of(exact_link("Bob", 41)))
  tab.visit(address_of(hook_answered("Cy", :ribbon, 540)))
  guess_links(tab, 600)
  tab.visit(address_of(exact_link("Flo", 7)))

  tab.click("Record")
  tab.reload()
  expect tab.texts(css(".matches strong"))
    == ["The Hook, with Cy", "Ten rivers, with Bob", "Ten rivers, with Ann, Flo"]
  expect tab.texts(css(".matches small")) == [
    "You win · You 100 · Cy 80",
    "Bob wins · You 884 · Bob 1000",
    "Round 2 of 10 · You 80 · Ann 100 · Flo 100",
  ]
  expect tab.texts(css("tbody td:first-child")) == ["Dee", "Eli"]

  tab.click("Standings: The Hook, with Cy")
  expect standing_rows(tab) == ["1 Dee that's you 100", "2 Cy 80"]
  tab.back()
  tab.click("Carry on: Ten rivers, with Ann, Flo")
  expect headline(tab) == "Spot on!" and tab.is_visible("A match from Ann")
  tab.click("Next river")
  guess_percent(tab, 100)
  expect tab.is_visible("Round 3 of 10") and tab.has_text(css(".of-rival"), "Ann's pick")
  add_player(tab, "Gus")
  expect tab.is_visible("This match isn't here")
}

test "the list and the standings fit a phone, with many friends who have long names" {
  set_time_limit(120s)
  tab = still_tab("/#record")
  tab.store(:local, "logbook", old_logbook)
  var link = exact_link("Ann", 41)
  for friend in 10..40 {
    link.card.name = person.Name("WWWWWWWWWWWWWWWWWWWWWW{friend}")
    tab.visit(address_of(link))
  }

  tab.resize(320, 568)
  expect tab.count(css(".who")) == 31 and not tab.overflows_horizontally(css("html"))
  tab.click("Record")
  expect not tab.overflows_horizontally(css("html"))
  tab.click(css(".matches a"))
  expect tab.bounding_box(css("h2")).y >= 0.0
}
