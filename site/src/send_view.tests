import test_tabs { BrowserTab, css, open_tab, wait }
import ./doodles { hook, river_address }
import ./logbooks { old_logbook }
import ./matches { Link }
import ./playing { give_name }
import ./reading { match_link }
import ./tabs { still_tab }

with test_tabs

fn offered(tab: BrowserTab) -> Link {
  links.open(match_link(tab).strip_prefix("/#match=") else "").0 catch _ { panic("it's refused") }
}

test "a journey that was saved at its summary offers a link, with the player's own result" {
  tab = open_tab("/")
  tab.store(:local, "logbook", old_logbook)
  tab.click("Copy link")
  expect tab.copied() == tab.value("Your match link")
  link = offered(tab)
  expect link.rivers == Rivers.journey(41) and link.card.name == "Dee"
  expect link.card.guesses.sum(guess => guess.points()) == 884 and link.card.shortening == -4
}

test "a player who's called You is asked for a name, which can't be that or another player's" {
  tab = open_tab("/")
  tab.store(:local, "logbook", old_logbook.replace("Dee", "You"))
  expect not tab.is_visible("Copy link")
  for refused in ["  ", "YOU", "eli"] {
    tab.type("Your name", refused)
    expect tab.is_disabled("Get my link")
  }

  expect tab.is_visible("That name is already here.")
  give_name(tab, " Ann ")
  expect offered(tab).card.name == "Ann" and tab.is_visible("Playing as Ann")
  expect tab.is_focused("Copy link")
}

test "a scribble's verdict offers a match of one round, and fits a phone as its question did" {
  tab = still_tab(river_address(hook()))
  tab.resize(320, 568)
  wait(100ms)
  map = tab.bounding_box(css(".stage"))
  expect not tab.is_visible("Send as a match")
  tab.press("right")
  tab.press("enter")
  expect tab.bounding_box(css(".stage")) == map and not tab.overflows_horizontally(css("html"))
  tab.click("Send as a match")
  give_name(tab, "Bob")
  link = offered(tab)
  expect link.rivers == Rivers.scribble(hook()) and link.card.shortening is none
  expect link.card.guesses.map(guess => guess.actual) == [600]
  tab.click("Close")
  expect not tab.is_visible("Copy link")
}
