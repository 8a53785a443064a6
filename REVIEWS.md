# Reviews

## 2027-01-08, of 81968b2

I read the code, and tried the built page in headless Chromium, with real input and with a stepped clock. The program wasn't changed.

These were right:
- The ticket's cases 1, 2 and 6 by eye, and the labels of cases 3 and 4.
- Nineteen runs of 8 to 130 strokes, fourteen of them with random aim and timing. Each one's link had the very pixels of its ending. So had two paintings made by the program from before the villages.
- Fifteen odd or damaged links, nine odd addresses, letting go outside the window, and 260 random clicks, keys, resizes and steps through the history.
- Two tabs finishing or removing at once, Back while "Remove" is asking, a full browser, and scrolling 300 paintings.
- "Save picture" took under a second, even during a replay, for the largest picture, or when the screen was left at once.

### Bugs, worst first

**1. In a small window that's wider than it's tall, the finished painting is a speck, or isn't there.**
- Input: make the window 360 by 340, about half of a phone's split screen. Open `/?landscape=7`, step in, tap Space once, and wait for the ending.
- Right answer: a painting that can be seen. SPEC.md says that "the view rises to reveal the whole painting", and README.md speaks of windows from 320 by 300 up.
- What it did: the label and buttons filled the window, and the painting was 20 by 13 pixels. It was 0 by 0 at 320 by 300, and 72 by 45 at 412 by 380. A link's painting shrank likewise.

**2. After a crash, "Your longest run" is shorter than a run of yours that's in the album.**
- Input: with nothing stored, make 12 strokes on landscape 7. The ending says "Your longest run: 12 strokes". Kill the browser (SIGKILL) a few seconds later, start it again, and finish a run of one stroke.
- Right answer: "Your longest run: 12 strokes". That run survived the crash, and hangs in the album as the player's own.
- What it did: it said "Your longest run: 1 stroke", with no warning.

**3. After a crash, the page says that a painting isn't in the album, when it is.**
- Input: as in 2, but choose "Album" and then the painting before the browser is killed. Start it again at the same address, `/#album/…`, as restoring the tab would.
- Right answer: the painting. README.md says that a kept painting only leaves the album when you remove it, and that its spare copy puts it back.
- What it did: it said "This painting isn't in your album. It has been removed, can't be read, or was kept in another browser", and still did three seconds later. "Album" then listed the painting, so nothing was lost.

### For the owner to decide

Each was seen, and each may be what you want.

- **A painting that couldn't be kept gets no second try.** With the browser full, I removed another painting to make room and went back to the ending. It still said "Couldn't keep this painting", and has no "Keep". README.md says that "Jump again" then discards it without asking.
- **Forged links can fill the browser.** "Keep" takes a link of any length, with no warning. Five links, of about 490,000 strokes in all, left no room for a painting of 30 strokes.
- **Ending a pause can spoil a stroke.** Pause while standing, up to about a sixth of a second before the ring turns red. The press that carries on is then a spring too, though the ring isn't red and the hint only says "Press to carry on". Taps gave a dry or a thin stroke, which ends a streak.
- **A press just before landing can trip you,** as README.md says. After a long float, a short press that spanned the landing sprang again, and came down in time to be caught. Holding on cleared the rope.
- **A removed painting comes back** if the browser is killed a second after "Remove", though the question said "gone from your album for good".
- **A tab that still has the page from before the villages** calls a good link to a monastery damaged.
