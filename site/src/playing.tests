// Helpers that do what a player does in a tab.
import test_tabs { BrowserTab, css }
import ./point { Point }
import ./reading { drawn, headline, number }

pub fn press_map(tab: BrowserTab, at: Point) {
  tab.point_at(css(".stage"), at.x, at.y)
  tab.pointer_down()
  tab.pointer_up()
}

// Makes some guess or other, and pulls.
pub fn guess_anything(tab: BrowserTab) {
  press_map(tab, Point { x: 800.0, y: 200.0 })
  tab.press("enter")
}

// Plays on until the round that's this many after the present one.
pub fn play_rounds(tab: BrowserTab, count: Int) {
  for _ in 0..count {
    guess_anything(tab)
    tab.press("enter")
  }
}

// Guesses this percentage of the right answer with the keys, or picks the longer river, and pulls.
pub fn guess_percent(tab: BrowserTab, percent: Int) {
  links = drawn(tab, ".stream-0 .current").size - 1
  if tab.count(css(".stream-1")) == 1 {
    tab.press(if links >= drawn(tab, ".stream-1 .current").size { "up" } else { "down" })
    tab.press("enter")
  } else if headline(tab).starts_with("Where is halfway") {
    guess_links(tab, (links * percent + 100) / 200)
  } else {
    guess_links(tab, (links * percent + 50) / 100)
  }
}

// Stretches the ribbon to this many links, or plants the flag that far from the source, and pulls.
pub fn guess_links(tab: BrowserTab, links: Int) {
  tab.press_in("Your guess", "right")
  var at = if headline(tab).starts_with("Where is halfway") {
    10
  } else {
    number(tab.attribute("Your guess", "aria-valuenow")).to_int_clamped(1, 4000)
  }

  for (step, more, less) in [
    (100, "shift+right", "shift+left"), (10, "right", "left"), (1, ".", ","),
  ] {
    while (links - at).abs() >= step {
      tab.press(if links > at { more } else { less })
      at += if links > at { step } else { -step }
    }
  }

  tab.press("enter")
}

// Plays a round for each of these percentages of the right answer.
pub fn play_percents(tab: BrowserTab, percents: [Int]) {
  for percent in percents {
    guess_percent(tab, percent)
    tab.press("enter")
  }
}

pub fn give_name(tab: BrowserTab, name: Str) {
  tab.type("Your name", name)
  tab.click("Get my link")
}

pub fn add_player(tab: BrowserTab, name: Str) {
  tab.click(css(".player"))
  tab.type(css("dialog input"), name)
  tab.click("Add player")
}

pub fn rename_player(tab: BrowserTab, name: Str) {
  tab.click(css(".player"))
  tab.type(css("dialog input"), name)
  tab.click("Rename me")
  tab.click("Close")
}

pub fn choose_player(tab: BrowserTab, name: Str) {
  tab.click(css(".player"))
  tab.click(css(".choice", text: name))
}

pub fn remove_match(tab: BrowserTab, title: Str) {
  tab.click("Remove: {title}")
  tab.click(css("dialog button", text: "Remove"))
}
