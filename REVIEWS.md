# Reviews

## 2027-01-09, of c0730d1

I drove the built page in Chromium, with real tabs that shared its storage. These held up: double
taps and a held Enter on Remove, Back to a cached Record, 1,001 matches, odd names, damaged links, a
cut-short logbook, Undo across tabs, pulling spirals and westward rivers, and a whole match on three
sizes of phone. In tests that I didn't keep, 500 journeys were made, and all 1,441 forks among 3,000
doodles got a cut.

### Bugs

**1. Of two replies that are open in two tabs, one is lost without a word.**

- *Input:* Eve has finished two journeys, and has no matches. Bob has answered the first, and Cy the
  second, as in `exact_link("Bob", 1)` and `exact_link("Cy", 2)`. It's Fay's turn in that browser.
  Open each reply in a tab of its own, and in either tab, or a third, change the player to Eve.
- *Right answer:* Record lists both matches. README.md says that a link "adds its friend, for
  whichever player its tab is showing, unless they've removed the match", and Eve removed nothing.
- *What it did:* Both tabs showed standings with their friend in them, and no notice, but Record
  listed only one match, also after a reload. The other was never saved unless its link was loaded
  again, so closing its tab loses it. That was 15 tries out of 15. It needs no second player:
  opening both replies at the same moment as Eve lost one in 8 tries out of 8.
- README.md allows that two saves within a few milliseconds may lose one. But here one click is
  enough, and the page as it was at 24933c7 kept both matches in 10 tries out of 10.

**2. A removed friend's result comes back from a tab that was left open.**

- *Input:* Eve has finished a journey. She opens Bob's reply, and leaves that tab open. In a second
  tab, she removes "Ten rivers, with Bob" with a yes. Then she opens Dee's reply to the same journey
  in a third, without touching Bob's tab.
- *Right answer:* Record lists "Ten rivers, with Dee". README.md says that the match is listed again
  "with only that link's friend", and that a link adds nobody for a player who has "removed the
  match since it was opened".
- *What it did:* It listed "Ten rivers, with Dee, Bob", in 3 tries out of 3, so Bob counts in the
  standings again. With Cy's tab left open too, both came back.

### For the owner to decide

README.md allows or names the first five. I saw each of these happen.

1. **Back undoes a removal.** Open Bob's reply and then Cy's in one tab, press Record, remove the
   match, and press Back. It's listed again without a word, now with Cy alone. A reload of a link's
   tab does the same, and so does waking one that was frozen for as long as the match was listed.
   Should a link for a removed match ask first?
2. **Another player's link undoes a removal.** Eve removes Bob's match. Fay takes the turn and opens
   Bob's link. As soon as Eve takes the turn back, even in another tab, her match is listed again.
3. **A tab that's running an older page undoes things without a word.** After one guess as Fay in
   the page from before matches, Eve had lost her matches, and also her guesses at earlier journeys.
   The page from before Remove puts a match straight back, if it's showing that match's link.
4. **A scribble's reaches can touch.** (5, 20), (60, 20), (60, 5), (42, 5), (30, 20.3), (18, 5),
   (5, 5), in km, gets a link. It's drawn with a junction of four arms, which could be a crossing.
5. **Full storage loses what's played.** The page does say that it couldn't save, and play goes on.
6. **A pond can join the mouth to the river's side.** (2, 2), (64, 2), (64, 42), (2, 42), (2, 22),
   (33, 22), (33, 4) gets a link. At 320 by 568, the first reach runs through the pond, so the river
   looks like a loop with a tail. The rule for hidden ends allows for the water, but not the pond.
7. **A yes can remove more than was asked about.** If Cy's reply is opened in another tab while the
   question is showing, the question still names only Bob, and a yes removes Cy's result too.

## 2027-01-09, again, of 755a3a1

The code is the same, so the two bugs above stand. That review looked mostly at tabs and removals,
so I looked at touch screens, scrolling and hosting, with the built page in Chromium and phones
emulated. These held up: the labels and flags in 1,230 views at six sizes, a journey's points with
the window resized during the pulls, a double tap or a held Enter on removing a player, forged links
with extreme seeds and names, standings that gain a friend with the other tool, blocked storage, a
host's subfolder, plain HTTP, a name typed with an IME, sorting Record, 10,000 ribbons, dense
doodles, and forced colors.

### Bugs

**1. If Scribble has been scrolled down, the sheet jumps under the pen, and the river gets a reach
that nobody drew.**

- *Input:* On a touch screen of 390 by 844, open Scribble. Halfway down the sheet, draw a level line
  from 5% to 60% of its width. Scroll to the foot of the page, where Copy link is. The whole sheet
  is still in view. Press the ring, and carry the line on, level, to 90%.
- *Right answer:* One straight river of 34.0 km, which is what the same strokes give without the
  scroll. The page says that "you can carry on from the ring at its end".
- *What it did:* As the finger came down, the sheet dropped 157 pixels, and it went back when the
  finger lifted. The line got a step of 17 km to the north, and was saved. It had a link and no
  warning, and the verdict said "The Scribble is 51.0 km long".
- It happened at all four sizes of phone where the ring was still in view, and with a mouse in a
  window of 800 by 900. Scrolling just far enough to see Copy link gives a step of 7 km. Scrolling
  down to "That's only a brook. Carry on from the ring", and doing so, gives one of 5 km. A new line
  starts with such a step too. Undo takes the stroke off.

**2. On a narrow touch screen, "Pull it straight" is cut off, and the page scrolls sideways.**

- *Input:* Open Play as a new player at 320 by 568, with touch emulated, so that the pointer is
  coarse. A scribble's link does the same.
- *Right answer:* The game's main button is whole. That size of phone is one that README.md and
  TICKET.md provide for, and app.tests expects this button to fit at that width.
- *What it did:* The page was 348 pixels wide, and the button read "Pull it strai", with 28 of its
  103 pixels off the screen. What's left can be tapped. At 344 wide, 8 are off, and at 360 it fits.
  At 320, the pair Meldawell and Gullawell (seed 25, round 6) puts "Pull them straight" 10 pixels
  off. With a mouse at 320, "Pull it straight" fits.
- Larger type does it on an ordinary phone. At 390 wide, with the browser's font size at 20 pixels,
  42 of the button's 127 pixels are off. At 24 pixels, 124 of its 150 are.

**3. A river that runs due south is given a wrong figure.**

- *Input:* With the mouse, scribble a line of 37.5 km straight down the sheet. Try it, and guess.
- *Right answer:* No multiple of its span, which README.md defines from west to east, and so is 0.
- *What it did:* "The Scribble is 37.5 km long, which is 375.0 times its span." The points don't
  depend on it.

### For the owner to decide

1. **A browser that's killed takes back guesses without a word.** I played six rounds in about 40
   seconds, killed Chromium, and started it again. Play was on round 2, not 7, with no notice, so
   five rivers whose lengths had been shown were open to a second guess. That was 2 tries out of 2.
   `stet doc storage.slot` warns that up to a minute of saves can go, but README.md doesn't have
   this among the ways to lose a guess.
