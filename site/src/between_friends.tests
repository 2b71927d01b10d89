// Whole matches, played between several browsers by the links that their pages give.
import test_tabs { BrowserTab, css, open_tab, role, wait }
import ./doodles { river_address, straight }
import ./fitting { expect_whole_and_clear }
import ./friends { address_of, exact_link, hook_answered }
import ./journey
import ./line { Length }
import ./links
import ./logbooks { old_logbook }
import ./playing {
  add_player, choose_player, give_name, guess_links, guess_percent, play_percents, play_rounds,
  rename_player,
}
import ./reading {
  drawn, headline, match_link, measured, number, ribbon_pixels, river_pixels, saved_book,
  saved_sightings, standing_rows,
}
import ./tabs { still_tab }

with test_tabs

// The screen, without its address.
fn shown(tab: BrowserTab) -> Text { tab.screen().cut('\n').1 else "" }

// Plays a link's ten rounds in a browser of one's own, exactly but for the first, and sends back.
fn reply(address: Str, name: Str, first_percent: Int) -> Text {
  tab = still_tab(address, browser: "{name}'s")
  play_percents(tab, [first_percent] + List.filled(9, 100))
  give_name(tab, name)
  link = match_link(tab)
  tab.close()
  link
}

// A river's name and length, and its course as the shares of its length that it has come east and
// south by each tenth, which don't depend on the window.
data Seen { name: Text, links: Int, shape: List<F64> }

fn seen(tab: BrowserTab) -> List<Seen> {
  names = tab.texts(css(".river-name"))
  List.filled_by(names.size, i => {
    course = drawn(tab, ".stream-{i} .current")
    tenths = List.filled_by(10, tenth => course[(course.size - 1) * (tenth + 1) / 10] - course[0])
    shape = tenths.flat_map(place => [place.x, place.y]).map(offset => offset / measured(course))
    Seen { name: names[i], links: course.size - 1, shape }
  })
}

fn is_same_river(one: Seen, other: Seen) -> Bool {
  (one.name, one.links) == (other.name, other.links)
    and List.filled_by(20, i => (one.shape[i] - other.shape[i]).abs()).all(gap => gap < 0.001)
}

test "Bob plays Ann's rivers with her tools, beside his own journey, and gets the standings" {
  set_time_limit(240s)
  ann = still_tab(browser: "Ann's")
  var rivers = List<List<Seen>>()
  for round in 1..=10 {
    if round == 4 { ann.click("Ribbon") }
    rivers.push(seen(ann))
    play_percents(ann, [100])
  }

  expect ann.is_visible("1000 points out of 1000") and not ann.is_visible("Your match link")
  give_name(ann, "Ann")
  address = match_link(ann)
  expect address.size <= 300

  bob = still_tab(browser: "Bob's")
  play_rounds(bob, 2)
  (own_round, ribbons) = (bob.texts(css(".cartouche")), saved_sightings(bob).size)
  bob.resize(390, 800)
  bob.visit(address)
  wait(100ms)
  for i, percent in [90, 100, 100, 125, 100, 100, 100, 100, 100, 100] {
    if i == 4 {
      bob.click("Play")
      expect bob.texts(css(".cartouche")) == own_round and own_round[0].starts_with("Round 3 of")
      bob.back()
      bob.reload()
      expect bob.is_visible("Round 5 of 10") and bob.is_visible("You 330 · Ann 400")
    }

    here = seen(bob)
    expect here.size == rivers[i].size and bob.is_visible("A match from Ann")
    for at, river in here { expect is_same_river(river, rivers[i][at]) }
    expect bob.is_visible("Flag only") == (i == 7)
    expect bob.is_visible("Ribbon only") == [0, 1, 3, 4, 6, 9].has(i)
    expect not ["Ribbon", "Flag"].any(tool => bob.is_visible(role(:button, tool)))
    guess_percent(bob, percent)
    if i == 0 {
      expect bob.texts(css(".points strong")) == ["80"]
      expect bob.has_text(css(".of-rival"), "Ann's ribbon")
      expect bob.has_text(css(".of-rival"), "· 100 points")
      expect bob.count(css(".silk")) == 1 and bob.count(css(".rival-silk")) == 1
    }

    bob.press("enter")
  }

  expect standing_rows(bob) == ["1 Ann 1000", "2 You 930"] and bob.is_visible("Ann wins")
  expect bob.texts(css(".round-points")).join(" ")
    == "100 ".repeat(10) + "80 100 100 50" + " 100".repeat(6)
  expect bob.texts(css(".curls"))[0] == "Make no difference"
  expect saved_sightings(bob).size == ribbons + 6 and saved_book(bob).player().best == 930
}

test "Ann hears back after setting out again, and each friend is in her standings once" {
  set_time_limit(240s)
  ann = still_tab(browser: "Ann's")
  play_percents(ann, List.filled(10, 100))
  give_name(ann, "Ann")
  own = match_link(ann)
  ann.click("Set out again")
  play_rounds(ann, 2)
  (journey, record) = (shown(ann), saved_sightings(ann))

  bobs = reply(own, "Bob", 135)
  for _ in 0..2 {
    ann.visit(bobs)
    expect standing_rows(ann) == ["1 Ann that's you 1000", "2 Bob 930"]
    expect not ann.is_visible(css(".alert"))
    ann.click("Play")
  }

  expect shown(ann) == journey and saved_sightings(ann) == record
  expect saved_book(ann).people.size == 1

  ann.visit(reply(own, "Cy", 65))
  three: List<Text> = ["1 Ann that's you 1000", "2 Bob 930", "2 Cy 930"]
  expect standing_rows(ann) == three
  ann.click("Record")
  ann.reload()
  ann.click(css(".matches a"))
  expect standing_rows(ann) == three

  ann.visit(reply(own, "BOB", 100))
  expect ann.has_text(css(".alert"), "Bob already has a result") and standing_rows(ann) == three
  rename_player(ann, "Anna")
  ann.visit(own)
  expect standing_rows(ann) == ["1 Anna that's you 1000", "2 Bob 930", "2 Cy 930"]
  ann.visit(reply(own, "Anna", 100))
  expect standing_rows(ann) == ["1 Anna that's you 1000", "1 Anna 1000", "3 Bob 930", "3 Cy 930"]
  expect ann.is_visible("You and Anna share first place")
}

test "whoever drew a scribble guesses it first, and a result with the other tool has no place" {
  set_time_limit(120s)
  ann = still_tab("/#scribble", browser: "Ann's")
  for i, (x, y) in [(100.0, 100.0), (400.0, 100.0), (400.0, 300.0), (297.0, 300.0)] {
    ann.point_at(css(".pad"), x, y)
    if i == 0 { ann.pointer_down() }
  }

  ann.pointer_up()
  scribble = "/#{ann.value("Its link").cut('#').1 else ""}"
  bob = still_tab(scribble, browser: "Bob's")
  guess_links(bob, 540)
  expect bob.has_text(css(".caption"), "is 60.0 km long")
  bob.click("Send as a match")
  give_name(bob, "Bob")
  bobs = match_link(bob)

  ann.visit(bobs)
  expect ann.is_visible("Ribbon only") and not ann.is_visible(role(:button, "Flag"))
  guess_links(ann, 660)
  ann.click("See standings")
  expect standing_rows(ann) == ["1 You 80", "1 Bob 80"]
  expect ann.is_visible("You and Bob share first place")
  expect saved_sightings(ann).map(ribbon => ribbon.given) == [660]
  expect saved_sightings(bob).map(ribbon => ribbon.given) == [540]

  cy = still_tab(scribble, browser: "Cy's")
  cy.click("Flag")
  guess_links(cy, 315)
  cy.visit(bobs)
  expect standing_rows(cy) == ["- You 90", "- Bob 80"]
    and cy.texts(css(".tool")) == ["flag", "ribbon"]
  expect cy.is_visible("No winner, since the tools differ") and saved_sightings(cy).is_empty()
}

// All that's said and drawn, and where.
fn looks(tab: BrowserTab) -> Text {
  slider = ["min", "max", "now", "text"].map(
    part => tab.attribute("Your guess", "aria-value{part}") else ""
  )
  boxes = tab.bounding_boxes(css(".game *")).map(box => "{box.x} {box.y} {box.width} {box.height}")
  (slider + boxes + [shown(tab)]).join("\n")
}

test "until the pull, a friend's ribbon of 1 km and one of 400 km look and read the same" {
  set_time_limit(120s)
  var pages = List<List<Text>>()
  lengths: [Length] = [10, 4000]
  for links in lengths {
    address = address_of(hook_answered("WWWWWWWWWWWWWWWWWWWWWWWW", :ribbon, links))
    tab = still_tab(address, browser: "for {links}")
    tab.resize(320, 568)
    wait(100ms)
    untouched = looks(tab)
    tab.press("shift+right")
    pages.push([untouched, looks(tab)])

    guess_links(tab, 600)
    theirs = number(tab.attribute(css(".rival-silk"), "width"))
    expect (theirs / ribbon_pixels(tab)).is_near(F64(links) / 600.0, 0.001)
    expect river_pixels(tab).is_near(ribbon_pixels(tab), 0.02)
    expect_whole_and_clear(tab)
  }

  expect pages[0] == pages[1] and pages[0][0] != pages[0][1]
}

test "a link that's cut short, altered or impossible is refused, and changes nothing" {
  var link = exact_link("Ann", 41)
  good = address_of(link)
  in_guesses = good.size - good.split('.').list()[4..].join(".").size - 10
  altered =
    "{good[..in_guesses]}{if good[in_guesses] == 'A' { "B" } else { "A" }}{good[in_guesses + 1..]}"
  link.card.guesses[7].given = link.card.guesses[7].actual + 1
  elsewhere = "/#match={links.write(exact_link("Ann", 41), journey.rounds(42))}"
  (address, why) = each(
    ("{good[..good.size - 9]}", "damaged or cut short"),
    (altered, "damaged or cut short"),
    (address_of(link), "a guess that nobody could have made"),
    (elsewhere, "would come out differently here"),
  )

  tab = open_tab("/#record")
  tab.store(:local, "logbook", old_logbook)
  tab.visit(address)
  expect tab.is_visible("This match can't be played") and tab.has_text(css("main"), why)
  expect tab.stored(:local, "logbook") == old_logbook
  tab.visit(good)
  expect tab.is_visible("Ann wins")
}

test "an older logbook opens as it was, and two of its players can play each other" {
  set_time_limit(120s)
  tab = still_tab("/#record")
  tab.store(:local, "logbook", old_logbook)
  tab.reload()
  expect not tab.is_visible(css(".loss"))
  expect tab.texts(css("tbody td"))
    == ["Dee", "5", "90%", "94%", "-4%", "884", "Eli", "1", "–", "–", "–", "–"]
  tab.click("Play")
  expect tab.is_visible("884 points out of 1000")
  (dee, address) = (copy saved_book(tab).people[0], match_link(tab))

  choose_player(tab, "Eli")
  tab.visit(river_address(straight(600.0)))
  expect headline(tab) == "10% short"
  tab.visit(address)
  play_percents(tab, [100, 100, 100])
  expect tab.is_visible("You 300 · Dee 296") and saved_book(tab).people[0] == dee

  tab.click("Playing as Eli")
  tab.click("Remove Eli")
  tab.click("Remove")
  tab.click("Close")
  add_player(tab, "Eli")
  expect tab.is_visible("Round 1 of 10") and saved_book(tab).people[0] == dee
  tab.click("Record")
  expect tab.has_text(css("main"), "There are none yet")
}
