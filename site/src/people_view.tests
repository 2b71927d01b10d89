import test_tabs { BrowserTab, css, open_tab }
import ./playing { add_player, choose_player, guess_anything, rename_player }
import ./reading { headline }
import ./tabs { still_tab }

with test_tabs

fn names(tab: BrowserTab) -> List<Text> { tab.texts(css("tbody td:first-child")) }

test "each player keeps their own journey" {
  tab = still_tab()
  guess_anything(tab)
  verdict = headline(tab)
  add_player(tab, "  Bo ")
  expect headline(tab).starts_with("How long is the") and tab.is_disabled("Pull it straight")
  expect tab.is_visible("Playing as Bo")
  choose_player(tab, "You")
  expect headline(tab) == verdict
  tab.click("Record")
  expect tab.texts(css("tbody td:nth-child(2)")) == ["1", "0"]
}

test "a blank name or another player's is refused, and a rename keeps the player" {
  tab = open_tab("/#record")
  add_player(tab, "Bo")
  tab.click("Playing as Bo")
  for refused in ["   ", "you"] {
    tab.type(css("dialog input"), refused)
    expect tab.is_disabled("Add player") and tab.is_disabled("Rename me")
  }

  expect tab.is_visible("That name is already here.")
  tab.type(css("dialog input"), "Ada")
  tab.click("Rename me")
  tab.click("Close")
  expect names(tab) == ["You", "Ada"] and tab.is_visible("Playing as Ada")
}

test "removing a player asks first" {
  tab = open_tab("/#record")
  add_player(tab, "Bo")
  tab.click("Playing as Bo")
  tab.click("Remove Bo")
  tab.click("Cancel")
  expect tab.count(css(".choice")) == 2
  tab.click("Remove Bo")
  tab.click("Remove")
  tab.click("Close")
  expect names(tab) == ["You"] and tab.is_visible("Playing as You")
}

test "Rename me doesn't rename a player whom another tab has given the turn" {
  tab = open_tab("/#record")
  add_player(tab, "Bo")
  bos_turn = tab.stored(:local, "logbook")
  choose_player(tab, "You")
  tab.store(:local, "logbook", bos_turn, is_heard: false)
  expect tab.is_visible("Playing as You")
  rename_player(tab, "Ada")
  expect names(tab) == ["You", "Bo"]
}
