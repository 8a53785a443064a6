# Reviews

## 2027-01-08, of 81968b2

I read the code, and tried the built page in headless Chromium, with real input and with a stepped clock. The program wasn't changed.

These were right:
- The ticket's cases 1, 2 and 6 by eye, and the labels of cases 3 and 4.
- Nineteen runs of 8 to 130 strokes, fourteen of them with random aim and timing. Each one's link had the very pixels of its ending. So had two paintings made by the program from before the villages.
- Fifteen odd or damaged links, nine odd addresses, letting go outside the window, and 260 random clicks, keys, resizes and steps through the history.
- Two tabs finishing or removing at once, Back while "Remove" is asking, a full browser, and scrolling 300 paintings.
- "Save picture" took under a second, even during a replay, for the largest picture, or when the screen was left at once.

### Bugs, worst first

**1. In a small window that's wider than it's tall, the finished painting is a speck, or isn't there.**
- Input: make the window 360 by 340, about half of a phone's split screen. Open `/?landscape=7`, step in, tap Space once, and wait for the ending.
- Right answer: a painting that can be seen. SPEC.md says that "the view rises to reveal the whole painting", and README.md speaks of windows from 320 by 300 up.
- What it did: the label and buttons filled the window, and the painting was 20 by 13 pixels. It was 0 by 0 at 320 by 300, and 72 by 45 at 412 by 380. A link's painting shrank likewise.

**2. After a crash, "Your longest run" is shorter than a run of yours that's in the album.**
- Input: with nothing stored, make 12 strokes on landscape 7. The ending says "Your longest run: 12 strokes". Kill the browser (SIGKILL) a few seconds later, start it again, and finish a run of one stroke.
- Right answer: "Your longest run: 12 strokes". That run survived the crash, and hangs in the album as the player's own.
- What it did: it said "Your longest run: 1 stroke", with no warning.

**3. After a crash, the page says that a painting isn't in the album, when it is.**
- Input: as in 2, but choose "Album" and then the painting before the browser is killed. Start it again at the same address, `/#album/…`, as restoring the tab would.
- Right answer: the painting. README.md says that a kept painting only leaves the album when you remove it, and that its spare copy puts it back.
- What it did: it said "This painting isn't in your album. It has been removed, can't be read, or was kept in another browser", and still did three seconds later. "Album" then listed the painting, so nothing was lost.

### For the owner to decide

Each was seen, and each may be what you want.

- **A painting that couldn't be kept gets no second try.** With the browser full, I removed another painting to make room and went back to the ending. It still said "Couldn't keep this painting", and has no "Keep". README.md says that "Jump again" then discards it without asking.
- **Forged links can fill the browser.** "Keep" takes a link of any length, with no warning. Five links, of about 490,000 strokes in all, left no room for a painting of 30 strokes.
- **Ending a pause can spoil a stroke.** Pause while standing, up to about a sixth of a second before the ring turns red. The press that carries on is then a spring too, though the ring isn't red and the hint only says "Press to carry on". Taps gave a dry or a thin stroke, which ends a streak.
- **A press just before landing can trip you,** as README.md says. After a long float, a short press that spanned the landing sprang again, and came down in time to be caught. Holding on cleared the rope.
- **A removed painting comes back** if the browser is killed a second after "Remove", though the question said "gone from your album for good".
- **A tab that still has the page from before the villages** calls a good link to a monastery damaged.

## 2027-01-08, of a9967c0

A second look at the same program, for what the review above didn't try. I read the code, and tried the built page in headless Chromium, with real input and with a stepped clock. The program wasn't changed, so the three bugs above still stand.

These were right:
- Six runs of 60 to 200 strokes, by finger or mouse, in windows from 568 by 320 to 2560 by 1080. Three presses in ten went astray. The other 352 were on the mark as it was drawn at the cue, and each was "Full and true".
- A monastery's link, cut short at each of its 260 characters, and with each one changed. All were called damaged.
- A browser that blocks storage, a site on plain HTTP, a pen, dark mode, forced colors and reduced motion.
- Coming Back to a cached page after a longer run elsewhere, "Remove" while another tab loads, and letting go over the sound button.
- Miniatures of 96 paintings made in the field's four corners, and of a kept link of 30,000 strokes, also with the server gone.
- In eighteen sizes of window, the question's "Remove" never lies where a double tap on the first "Remove" would hit it.

### Bugs, worst first

**1. Once the album has been closed, Back doesn't pause a run, and the address names the wrong landscape.**
- Input: open `/?landscape=7`, step in, tap Space once, and wait for the ending. Choose "Album", "Close" and "New landscape". Tap Space, and use the browser's Back.
- Right answer: a paused run, whose address names its landscape. README.md says that "Going Back from a run pauses it", and that "The address names the landscape, so a friend can try the same one".
- What it did: the ropes went on, and caught the jumper. The run was on landscape 65829, "Early Spring over Cold Moon Lake", but the address said `?landscape=7`, and still did at the ending. "Album" and "Close" on the title, and then "Step in", did the same, and left an address with no landscape.

**2. While the mouse's right button is down, its left button neither springs nor lets go.**
- Input: on landscape 7, make one stroke. Hold the right button on the paper, and click the left on the cue.
- Right answer: a spring and a second stroke, as the same click gives alone. SPEC.md says "press to spring and release to come down", and README.md that a standing jumper's press from the cue on is always a spring.
- What it did: the jumper stood still and was caught. Likewise, spring with the left button, press the right, and let go of the left. The jumper floated on under "Let go to come down", and the next rope caught them.

**3. The finished painting is a speck on a small upright phone too.** This widens the first bug above, which only covers windows that are wider than they're tall.
- Input: make 120 strokes on landscape 512, and look at the ending in a touch window of 320 by 454, about what a four-inch phone's browser leaves.
- Right answer: a painting that can be seen. The album's ticket says that "the buttons mustn't crowd out the painting on a phone".
- What it did: the painting was 60 by 38 pixels, and 99 by 62 when chosen from the album. At 320 by 568 it was 241 by 152.

### For the owner to decide

Each was seen, and each may be what you want.

- **A tap that keeps the rhythm through a long stall can trip you.** After one stroke, I stalled the page for 600 ms from 400 ms before the cue, and tapped Space when the cue was due. It was caught three times in three, and was "Full and true" with no stall. At 100 strokes, a stall of 200 ms was enough. The ropes only go on for a tenth of a second, so the tap counts as early, though README.md says that "A press made in time during the stall still counts".
- **A pause can be nearly impossible to come back from.** Pause while standing, a little before the ring turns red. The press that carries on isn't a spring, even if it's held, and the ropes start at once. The rope caught 200 ms later at 60 strokes, and 110 ms later at 120, so only a very quick second press saves the run.
- **Taps left over from jumping zoom the painting.** At 390 by 664, tapping three or four times a second through the ending left a close-up, with no seal in view. Twice a second didn't.
- **After "Jump this landscape", the album opens at the old painting.** I chose one near the end of 96, jumped its landscape, and chose "Album" at the ending. The wall was scrolled nearly 6,000 pixels down, far from the new painting.
- **A painting that can't be read isn't put back from its spare copy.** I cut its stored text short, and the album only counted it. Nothing on the page can remove it or clear that notice.
- **Saving during a replay can miss the five seconds on a slow processor.** With Chromium slowed sixfold, a painting of 150 strokes took 6.3 seconds during its replay, and 4.0 otherwise. Slowed fourfold, it took 3.6 and 1.7.
