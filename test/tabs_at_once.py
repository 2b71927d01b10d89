#!/usr/bin/env -S python3 -B
"""Replies that are saved at the same moment, by real tabs, all reach Record within two seconds."""
import time

from support.chromium import Browser, Tab
from support.players import finished, link_from

EVE, FAY = 0, 1
PEOPLE = [
    {"name": "Eve", "seed": 3, "other_journeys": [[1, finished(1)], [2, finished(2)]]},
    {"name": "Fay", "seed": 4},
]


def listed(record):
    titles = record.texts(".matches strong")
    return sorted(sorted(title.removeprefix("Ten rivers, with ").split(", ")) for title in titles)


def expect_listed(record, matches):
    for _ in range(2):
        assert listed(record) == matches, f"Record lists {listed(record)}, and not {matches}"
        record.visit("#record")


def choose_player(record, name):
    record.click(".player")
    record.click(".choice", name)


def open_at_once(browser, links):
    tabs = [Tab(browser) for _ in links]
    for tab in tabs:
        tab.visit("#record")
    for tab, link in zip(tabs, links):
        tab.run(f"(self.go = new BroadcastChannel('go')).onmessage = () => location.hash = {link!r}")
    tabs[0].run("new BroadcastChannel('go').postMessage('')")
    for tab in tabs:
        tab.wait_for(".stage, .who")
    return tabs


def close(tabs):
    for tab in tabs:
        tab.close()


def one_change_of_player_saves_them_all(browser, record, firsts, seconds):
    links = [link_from(record, name, 1) for name in firsts]
    links += [link_from(record, name, 2) for name in seconds]
    record.visit("#record", {"people": PEOPLE, "current": FAY})
    tabs = open_at_once(browser, links)
    choose_player(record, "Eve")
    time.sleep(2)
    close(tabs)
    expect_listed(record, [firsts, seconds])
    choose_player(record, "Fay")
    expect_listed(record, [])


def opened_together_and_then_one_removed(browser, record):
    links = [link_from(record, *reply) for reply in [("Bob", 1), ("Cy", 2), ("Dee", 1)]]
    record.visit("#record", {"people": PEOPLE, "current": EVE})
    tabs = open_at_once(browser, links)
    time.sleep(2)
    expect_listed(record, [["Bob", "Dee"], ["Cy"]])
    record.click("[aria-label='Remove: Ten rivers, with Cy']")
    record.click("dialog button", "Remove")
    time.sleep(10)
    expect_listed(record, [["Bob", "Dee"]])
    close(tabs)


if __name__ == "__main__":
    with Browser() as browser:
        record = Tab(browser)
        one_change_of_player_saves_them_all(browser, record, ["Bob"], ["Cy"])
        one_change_of_player_saves_them_all(browser, record, list("ABCDE"), list("FGH"))
        opened_together_and_then_one_removed(browser, record)
