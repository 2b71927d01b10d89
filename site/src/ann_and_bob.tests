// One match on seed 25, with its links spelled out, so that those already sent go on working.
import json
import test_tabs { BrowserTab, css, wait }
import ./friends { exact_guesses }
import ./journey
import ./logbook { Logbook }
import ./logbooks { log_guesses, logbook_at, logbook_of }
import ./playing { give_name, guess_links, play_percents, remove_match, rename_player }
import ./reading { headline, listed, match_link, saved_book, standing_rows }
import ./tabs { record_of, still_tab }

with test_tabs

const anns_link = "/#match=QW5u.25.0.AASiBKIABLUEtQIEbQRtAQLgBb8ABqUGpQIEFQQVAAPTA9MBAzAGYAIFgQWBAAcCBwI.090085bb.25.a1eac593"
const bobs_reply = "/#match=Qm9i.7.0.AAQrBKIABLUEtQIEbQRtAQLgBb8ABqUGpQIEFQQVAAPTA9MBAzAGYAIFgQWBAAcCBwI.090085bb.25.73a02350"

// Ann has finished her first journey, with full marks.
fn anns_logbook() -> Logbook {
  var book = logbook_of("Ann", 25), guesses = exact_guesses(journey.rounds(25))
  (guesses[3].given, guesses[7].given) = (736, 816)
  log_guesses(edit book, 25, guesses)
  book
}

fn expect_ann_wins(record: BrowserTab) {
  expect listed(record) == ["Ten rivers, with Bob"]
  expect record.texts(css(".matches small")) == ["You win · You 1000 · Bob 980"]
}

test "Ann gets full marks, and Bob answers her link with one ribbon that's a tenth short" {
  set_time_limit(240s)
  ann = still_tab(logbook: json.encode(logbook_of("Ann", 25)))
  play_percents(ann, List.filled(10, 100))
  expect ann.is_visible("1000 points out of 1000") and match_link(ann) == anns_link
  expect saved_book(ann) == anns_logbook()

  bob = still_tab(anns_link, browser: "Bob's", logbook: logbook_at(7, 0))
  guess_links(bob, 1067)
  expect bob.texts(css(".of-rival")) == ["Ann's ribbon, 118.6 km · 100 points"]
  bob.press("enter")
  play_percents(bob, List.filled(9, 100))
  give_name(bob, "Bob")
  expect standing_rows(bob) == ["1 Ann 1000", "2 Bob that's you 980"]
  expect match_link(bob) == bobs_reply
}

test "the example in README.md runs as shown" {
  set_time_limit(120s)
  tab = still_tab(anns_link)
  expect headline(tab) == "How long is the Ellenne?"
  for _ in 0..40 { tab.press("left") }
  for _ in 0..11 { tab.press("shift+right") }
  tab.press("enter")
  expect headline(tab) == "7% short" and tab.texts(css(".points strong")) == ["86"]
  expect tab.texts(css(".label"))
    == ["Your ribbon, 110.1 km", "Ann's ribbon, 118.6 km · 100 points", "Ellenne, 118.6 km"]
  tab.click("Next river")
  expect tab.is_visible("Round 2 of 10")
}

test "Bob's open reply doesn't undo a removal when Ann changes her name, but a reload does" {
  set_time_limit(120s)
  record = record_of(anns_logbook())
  bobs = still_tab(bobs_reply)
  remove_match(record, "Ten rivers, with Bob")
  rename_player(record, "Anna")
  wait(10s)
  expect bobs.is_visible("Playing as Anna") and saved_book(record).player().matches.is_empty()
  expect listed(record).is_empty()
  bobs.reload()
  expect_ann_wins(record)
}

test "damaged text in the inbox is passed over, and Bob's reply is kept as usual" {
  set_time_limit(120s)
  tab = record_of(anns_logbook())
  tab.store(:local, "reply/x", "\{")
  tab.reload()
  expect tab.count(css("[role=alert]")) == 0 and tab.has_text(css("main"), "There are none yet")
  tab.visit(bobs_reply)
  expect tab.stored(:local, "reply/25/journey-25/0/Bob") == waiting_reply
  tab.click("Record")
  expect_ann_wins(tab)
}

// This is how the page has saved Bob's reply ever since it had an inbox.
const waiting_reply =
  `{"link":{"rivers":{"journey":25},"sender":7,"card":{"name":"Bob","shortening":0,"guesses":[`
    + `{"kind":"ribbon","given":1067,"actual":1186},{"kind":"ribbon","given":1205,"actual":1205},`
    + `{"kind":"pick","given":1133,"actual":1133},{"kind":"flag","given":736,"actual":1471},`
    + `{"kind":"ribbon","given":1701,"actual":1701},{"kind":"pick","given":1045,"actual":1045},`
    + `{"kind":"ribbon","given":979,"actual":979},{"kind":"flag","given":816,"actual":1632},`
    + `{"kind":"pick","given":1409,"actual":1409},{"kind":"ribbon","given":1794,"actual":1794}`
    + `]}},"player":25,"removals":0}`

test "a reply that was left waiting in the inbox is taken in as the page opens" {
  set_time_limit(120s)
  tab = record_of(anns_logbook())
  tab.store(:local, "reply/25/journey-25/0/Bob", waiting_reply)
  tab.reload()
  expect_ann_wins(tab)
}
