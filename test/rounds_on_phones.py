#!/usr/bin/env -S python3 -B
"""From 320 pixels wide, with the browser's font size from 16 to 24, every control of a round is
whole, uncovered and of full size, and nothing scrolls sideways."""
from support.chromium import Browser, Tab
from support.players import link_from

# Each has a width, a height and a font size.
PHONES = [
    (320, 568, 16),
    (360, 640, 16),
    (320, 568, 18),
    (390, 844, 20),
    (320, 568, 24),
    (390, 844, 24),
    (600, 960, 24),
    (844, 390, 22),
]

HOOK = (
    "#river=SG9vaw.AAAAAAAAAAAAAAAAAAAAAAAAAAAAAAAAAAAAAAAAAAAAAAAAAAAAAAAAAAAAAAAAAAAAAAAAAAAAAA"
    "AAAAAAAAAAAAAAAAAAAAAAAAAAAABAQEBAQEBAQEBAQEBAQEBAQEBAQEBAQEBAQEBAQEBAQEBAQEBAQEBA.d1b46b40"
)

# Lists what's wrong with the page as it's laid out.
FAULTS = """(width, rem) => {
  const faults = [], box = it => it.getBoundingClientRect()
  const all = selector => [...document.querySelectorAll(selector)]
  const name = it => it.ariaLabel || it.textContent || it.classList[0]
  const typeSize = it => parseFloat(getComputedStyle(it).fontSize)
  const map = box(document.querySelector(".stage"))
  if (typeSize(document.documentElement) != rem) faults.push("the font size is ignored")
  if (document.documentElement.scrollWidth > width) faults.push("the page scrolls sideways")

  const parts = all("button, a, .badge, .points, .caption, .cartouche, .grip .knob, .keys")
    .filter(it => it.checkVisibility())
  for (const [i, part] of parts.entries()) {
    const one = box(part), fault = words => faults.push(`"${name(part)}" ${words}`)
    if (one.left < 0 || one.right > width) fault("is off the screen")
    if (part.scrollWidth > part.clientWidth + 1) fault("is cut off")
    if (part.matches(".knob") && one.bottom > map.bottom) fault("is off the map")
    if (part.matches(".panel :is(button, a)")) {
      if (one.width < 2.75 * rem || one.height < 2.75 * rem - 6) fault("is a small target")
      if (typeSize(part) < 0.875 * rem) fault("is in small type")
    }

    for (const earlier of parts.slice(0, i)) {
      const other = box(earlier)
      const across = Math.min(one.right, other.right) - Math.max(one.left, other.left)
      const down = Math.min(one.bottom, other.bottom) - Math.max(one.top, other.top)
      if (across > 0 && down > 0) fault(`overlaps "${name(earlier)}"`)
    }
  }

  return faults
}"""


class Phone(Tab):
    def __init__(self, browser, width, height, font_size):
        super().__init__(browser)
        self.width, self.font_size = width, font_size
        self.title = f"{width} by {height}, in type of {font_size}"
        self.call("Emulation.setTouchEmulationEnabled", enabled=True)
        self.call(
            "Emulation.setDeviceMetricsOverride",
            width=width,
            height=height,
            deviceScaleFactor=1,
            mobile=True,
        )
        self.call("Page.setFontSizes", fontSizes={"standard": font_size})

    def press(self, key):
        for kind in ["keyDown", "keyUp"]:
            self.call("Input.dispatchKeyEvent", type=kind, key=key)

    def check(self):
        """Returns the height of the map."""
        self.run("new Promise(done => requestAnimationFrame(() => requestAnimationFrame(done)))")
        faults = self.run(f"({FAULTS})({self.width}, {self.font_size})")
        assert not faults, f"At {self.title}, under {self.texts('.caption h2')}: {faults}"
        return self.run("document.querySelector('.stage').offsetHeight")

    def play_round(self):
        """Returns the height that the map kept throughout."""
        self.wait_for(".stage.is-open")
        heights = {self.check()}
        for choice in reversed(self.texts(".segmented button")):
            self.click(".segmented button", choice)
            heights.add(self.check())

        self.press("ArrowUp")
        heights.add(self.check())
        self.press("Enter")
        self.wait_for(".points")
        heights.add(self.check())
        assert len(heights) == 1, f"At {self.title}, a round's map has the heights {heights}"
        self.click(".panel .primary")
        return heights.pop()


def logbook_at(seed, played):
    guesses = [{"kind": "flag", "given": 500, "actual": 1000}] * played
    return {"people": [{"name": "You", "seed": seed, "round": played, "guesses": guesses}]}


def try_phone(phone):
    phone.visit("#play", logbook_at(25, 0))
    phone.wait_for(".stage.is-open")
    phone.check()
    assert not phone.texts(".keys"), "The keys are told of before one has been pressed"
    phone.press("ArrowRight")
    phone.wait_for(".keys")
    for _ in range(10):
        phone.play_round()

    for link in [HOOK, link_from(phone, "W" * 24, 1)]:
        phone.visit(link, logbook_at(25, 0))
        phone.play_round()

    # The shortest ribbon has its handle at the edge of the map.
    phone.visit(HOOK, logbook_at(25, 0))
    for _ in range(20):
        phone.press("ArrowLeft")
    phone.check()


def large_type_leaves_a_map_of_known_height(browser):
    phone = Phone(browser, 390, 844, 24)
    phone.visit("#play", logbook_at(25, 0))
    height = phone.play_round()
    assert height == 288, f"At {phone.title}, the map is {height} pixels high"
    phone.close()


if __name__ == "__main__":
    with Browser() as browser:
        large_type_leaves_a_map_of_known_height(browser)
        for size in PHONES:
            phone = Phone(browser, *size)
            try_phone(phone)
            phone.close()
