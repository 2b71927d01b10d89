"""Players who have finished journeys, and their links."""

KINDS = "ribbon ribbon pick flag ribbon pick ribbon flag pick ribbon".split()

# The right answers, by each journey's seed.
LENGTHS = {
    1: [1397, 1458, 1126, 1792, 1467, 1532, 940, 1014, 1678, 903],
    2: [1483, 1289, 1142, 943, 1553, 1461, 1658, 1606, 1549, 1381],
}


def finished(seed):
    guesses = [
        {"kind": kind, "given": length // 2 if kind == "flag" else length, "actual": length}
        for kind, length in zip(KINDS, LENGTHS[seed])
    ]
    return {"round": 10, "guesses": guesses}


def link_from(tab, name, seed):
    """The page writes the link, so this replaces the browser's logbook."""
    tab.visit("#play", {"people": [{"name": name, "seed": seed, **finished(seed)}]})
    return "#" + tab.run("document.querySelector('.sending input').value").split("#")[1]
