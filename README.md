# Two Ropes Paint a Mountain

A Double Dutch game with ink-soaked ropes. Each rope that you clear slaps a stroke onto the paper where you land: eight mountains, then pines, then rooftops, and then birds for as long as you last. When you trip, the view rises to show the painting, signed with your sprawled outline.

It's written in Stet, whose pages are experimental. It has only been tried in Chromium.

    stet run --watch                  # serves it at http://127.0.0.1:8080
    stet prove --thorough
    stet test --thorough --scripts    # needs Chromium and Python

## How to play

- **Aim** at the dashed mark with a mouse or a finger. The marks lay out a composed landscape, but you may land anywhere, and can steer in the air. Of several fingers, the one that pressed last steers.
- **Press** to spring as the ring round your feet turns red. The higher you are when the rope passes, the fuller the stroke.
- **Let go** to come down. While you hold on you sink slowly, and a late spring can float over two ropes for two dry strokes.
- **The mouse's left button** springs and lets go, whatever other buttons are down. The others do neither.
- **Space** springs too, and aims for you. The aim then stays on the mark until the mouse's button or a finger is next pressed on the paper. The keyboard doesn't steer.
- **Escape** pauses, and so does leaving the window, or going Back. A jump that's paused in the air keeps its aim until it lands, whatever ends the pause, even Space, and wherever a pointer goes.
- **Press again** to carry on. That press only springs you if you're standing and the ring is red. Otherwise the ropes go on to the next cue at which you're standing, and wait there for your spring, unless you've sprung by then.

Full strokes on the mark make a streak, which earns a star, a crane, a stag leap, the splits and a somersault. The finished painting can be zoomed, and saved as a PNG. Whenever a run or its ending is on screen, the address names its landscape, so a friend can try the same one.

Every painting hangs in your **Album**, where you can watch it painted again. **Copy link** gives an address that holds the painting itself.

## The villages

The name in a landscape's title decides its village:

| Name | Village | Strokes 22 to 29, in order |
|-|-|-|
| Heron, Wild Goose, Skipping Stone | A fishing hamlet | cottage, cottage, cottage, pavilion, cottage, cottage, cottage, cottage |
| Hermit’s, Cold Moon, Lost Sandal | A monastery | hall, pavilion, pagoda, hall, hall, pavilion, pagoda, pavilion |
| Two Sisters, Long Rope, Plum Blossom | A town | pagoda, cottage, hall, cottage, cottage, hall, cottage, pavilion |

A building goes by its stroke's number, wherever you land and however dry it is. Strokes 30 to 32 are three boats. The label counts all eleven as rooftops, and doesn't name the village.

Every landscape once had the town. A painting from then keeps it, in the album and in its links, since that's the painting that was made. "Jump this landscape" starts a new run, which has the village that the name calls for.

## The rules that it keeps

The proofs are about the game's own record of a run or a painting, and don't rule out a crash. What joins that record to the browser is only tested: the keys and the pointer, the clock, the camera, and everything that's drawn. No rule rests on the code's checking its own answer.

Below, the **cue** is the moment when the ring round your feet turns red, and a **stall** is a time when the browser draws no frames.

### Every mark can be reached in time

Proved:
- A new mark only appears at a landing, and holds still until the next.
- From the ground, anywhere, at any speed and however near the rope is, you can clear that rope and paint on the mark, if you aim at it throughout the jump.
  - If you're standing, tap on the cue, or at once if the cue has gone.
  - If you pressed on the way down and are springing again, hold on until the rope has passed. A tap from there can trip you.
- That jump is no faster than any other. The ropes don't wait for it, and never slow down.

Only tested:
- The marks follow the landscape's plan, and pointing at one aims at it. After Space, moving the mouse doesn't take the aim.
- A jump that's paused in the air lands where it would have, and the next is aimed as usual.
- Each mark is drawn, in the frames of two short runs. A far one can appear beyond the screen's edge, but it's in view by the cue, or at once if the cue has gone, unless you've already jumped away. That's tested on generated play, on three screens.
- The mouse's left button springs and lets go, with any changes of its right and middle ones, which do neither.
- The mark is still drawn where it's aimed at after the window is resized or zoomed.

### You only trip when a rope visibly catches you

If you're standing at the cue, and a stall would have you caught before any frame has shown the ring red, the game pauses at that cue. A press made in time during the stall still counts, and then nothing pauses. A tap that comes down on the rope trips, since the rope is seen to catch.

The ropes stop a tenth of a second into a stall. If that leaves you standing short of the cue, a press in the rest of the stall isn't a spring. After such a press, the ropes go on to the cue and wait, as they do after a pause.

Proved:
- You only trip when the middle of a rope is at your feet, and they're no more than ankle high. If a rope comes down and the run goes on, it passed beneath you.
- You're never caught on the way up, however late you sprang.
- If you're standing, a press from the cue on is always a spring, unless a stall has paused the game and the pause has yet to be shown.
- If you're standing before the cue and stay there, the rope can't catch you until there has been a frame for the red ring. That's only tested if you landed during the same stall.
- If you're standing before the cue, and the game isn't paused, a press is a spring unless a stall has stopped the ropes. Then they go no further than the cue until you spring. Telling that a press came in such a stall is only tested.
- A stall only ever pauses the game at the cue, with you standing.
- Neither the ropes nor the jumper move during a pause.

Only tested:
- Both ropes and the jumper are drawn where the rules have them, in each frame of a short run. Either rope is seen on the ankles that it catches, with the jumper in view.
- No words or buttons cover the feet that are caught, in windows from 320 by 300 up, and the view rises from there without a leap.
- A standing jumper's ring is red in each frame from the cue on. You get the pause too if you land by the cue, in the same stall. A stall doesn't pause if the ring is shown in time, if you press in time, or if you land after the cue.
- If the page stalls, the ropes go on for a tenth of a second at most, whatever is pressed meanwhile. If the browser can't draw at all, as when its GPU restarts, the game pauses.

### After a pause, the ropes wait for you

Proved:
- The press that ends a pause never springs a standing jumper before the cue.
- After any pause, until you next spring, the ropes never go past a cue at which you're standing. Springing straight from a landing, by holding on, counts as your spring.

Only tested:
- The ropes do go on as far as that cue, with the ring red and the hint "Spring when you're ready." Once a run has begun, they only wait after a pause, or after a press in a stall.
- If you're standing, Escape just after the cue pauses with the ring red, even if no frame has shown it yet.
- Back or Forward pauses a run, and the address goes on naming its landscape. That's tried on random walks through the screens.

### The picture has exactly the strokes that you made, and one seal

The seal appears where you fall. By the time the painting hangs, it has moved to the corner that has least ink, and left no trace. Ties go clockwise from the top left. Each building's stroke includes the bank that it stands on, and boats stay on the water.

Proved:
- Once you've landed or fallen, there's one stroke for each rope that you cleared. A stroke is only added where you come down, and is never changed or lost.
- A stroke records how far up you were as its rope passed. A tap on the cue counts as full, and a rope that's barely cleared as dry.
- A stroke counts as on the mark if you land inside the dashed ring, and not otherwise.
- In a run, each stroke that's sent to the paper has all its ink laid once, in order, with none added. A painting from the album or a link is painted afresh, and that's only tested.

Only tested:
- The page sends the run's strokes to the paper, and their ink reaches the canvas. Sampled pixels match a model in two short runs, and in the saved picture of a run of 118 strokes, each of which is looked for. The model takes a stroke's shapes from the game's own code.
- The saved picture is the one on the wall. The frame cuts off no ink, and the signature is the fallen jumper's outline.
- The seal shows where the jumper falls, and ends in the corner with least ink. Nothing else is red in the saved pictures of 1 and 118 strokes.
- If the browser wipes its canvases, during a run or after it, the same picture is painted again. The test imitates the wipe, on a painting of one mountain.
- In all three villages, every building has ground beneath it, however dry its stroke, and no boat does.
- A mountain and a pine show during the run. Worse timing leaves less ink.

### Every run paints the village that its landscape's name calls for

Proved:
- A painting with a rooftop records which village its landscape had. That it's the right village for the name, and that its buildings are the ones painted, is only tested.

Only tested:
- Each of the 99,999 landscapes plans the buildings that its title calls for, and then three boats. A village changes nothing of a landscape's title, marks, mountains, pines or birds.
- The buildings are read back from the pixels of a run in each village, after "Jump this landscape" and "Jump again", and after a late spring that misses its mark.

### The whole painting can be seen, in any window from 320 by 300 up

It's at least 240 pixels wide or 150 high, at the ending, from the album and from a link. The label and the buttons keep clear of it. In a small window they shrink, and the label scrolls, with "Couldn't keep this painting" first if it applies. The zoom buttons lie on the painting in any window, and only show while it's pointed at or has the focus.

Nothing is proved about this. It's tested in ninety sizes of window, with the longest label, and with the squarest and the widest painting. That's in one font, with which every button is in view. With a wider one, the last may have to be scrolled to.

### Presses left over from jumping never discard a painting

The ending's six buttons appear once the painting is hung and there has been a lull since the trip: 1.5 seconds in which no press began, of Space, the mouse or a finger. Then they stay. A press that began earlier never works them. If the painting couldn't be kept, a deliberate "Jump again", "New landscape" or reload discards it, without asking.

Nothing is proved about this. It's tested with Space, the mouse and a finger, tapped through the ending or held as the buttons appear.

### A kept painting only leaves the album when you remove it

Every run is kept in this browser from the moment that the rope catches, and the ending says whether that worked. Two identical runs are two paintings. The demonstration and unfinished runs aren't kept. Nothing is dropped to make room, and two tabs never lose each other's paintings. Those that can't be read are counted, and left stored. Removing asks first, takes only that painting, and leaves your longest run alone.

The album is newest first, or by choice longest first, with ties newest first. With 300 paintings of 100 strokes, its first screenful shows within two seconds.

Proved:
- Only the "Remove" button's action asks for a removal, and a removal touches just one painting.
- Adding a painting to the album only ever asks to fill an empty place.
- Either order has each painting that was read, once, in the right place. Reading them is only tested.

Only tested:
- Nothing else takes a painting. The page also stores spare copies, your longest run and the sound setting, and no proof says that storing those leaves the paintings alone.
- "Remove" waits for a yes, and takes the painting that's shown.
- Which runs are kept and when, a full browser, two tabs, and paintings that can't be read.
- A browser that's killed can lose its latest writes, so each painting has a spare copy, which puts it back. Clearing the site's data does erase the album.
- The two seconds. It takes about one on four cores, and three if the workers' Wasm can't be loaded. That jumping is as smooth with a full album was measured by hand.
- The keyboard, Back, and windows the size of a phone.

### A painting from the album or a link is the one that was made, or it isn't shown

A link holds the whole painting, in at most 2,000 characters for up to 150 strokes. One that's cut short, or has a character changed, is called damaged, and none may crash or freeze the page. Looking at a link stores nothing. "Keep" adds its painting, dated now and marked "From a friend", unless the album already has that landscape with those very strokes, down to their buildings. It never counts as your longest run.

"Watch it painted" starts from bare paper, lays the strokes in order, and ends with the seal. The first starts at once, and then four a second, or evenly over 20 seconds if there are more than 80. Saving or copying meanwhile gives the whole painting.

"Save picture" gives its file within five seconds.

A link and the album hold a painting as the same line of text, which is called its code.

Proved:
- A code reads back as the same landscape's number, the same village and the very same strokes, however many there are. That those paint the same picture again is only tested.
- A code from before there were three villages reads as the town, whatever its landscape's name.
- A code is refused if it's cut short anywhere, or any one byte is changed. Wider damage is left to its 32-bit checksum, which doesn't stop anyone forging a painting.
- For up to 150 strokes, a code has at most 1,615 characters. That leaves 375 for the page's own address.

Only tested:
- After a run of 45 strokes, the pictures that are saved from the ending, the album and the link are the same file, and their labels match.
- One painting from before the three villages has the ink that it had. It shows its town from a link, in the album, as a miniature and as it's watched.
- The five seconds, by the real clock, at an ending and for the largest picture, which takes about a third of a second. Saving during a replay isn't timed. By hand it took one second, and seven with every core overloaded.
- The damaged link's notice, "Keep", and a copy that the browser refuses.
- A long link is painted over many frames, and only shown once it's whole. The longest that Chromium takes has about 195,000 strokes. Tried by hand, it took three and a half minutes, and the page answered throughout.
- A miniature has its painting's frame and seal, and a sample of each stroke's ink. Its hairlines are a little darker.
- What a replay shows. Only its count of the strokes that are due is proved. One of many thousands of strokes can fall behind.

### A short run is worth keeping

Nothing is proved about this. It's tested that the first press paints a full mountain, however long it's held. Whether it's handsome was judged by eye. The order of the sounds is tested, but nobody has listened to them.

## Limits

- If the browser is killed within seconds of a change, "Your longest run" can come back shorter, and a painting that was just removed can return. A painting that was just kept can at first be missing at its own address, though the album lists it.
- A run's painting that couldn't be kept gets no second try.
- "Keep" takes a link of any length, so a few huge ones can fill the browser.
- A painting that can't be read isn't put back from its spare copy, and can't be removed.

## Choices that the brief left open

- One stroke is one whole thing: a mountain, a pine, a building, a boat or a flight of birds. Boats count as rooftops.
- Missing a mark ends a streak, but not the run. The next mark is brought within reach.
- A hop that clears no rope paints nothing. If you clear one rope and are caught by the next before you land, the first still paints, where you fall.
- After a pause in the air, the ropes don't wait for someone who lands after the cue, since they weren't standing at it.
- If you hold the press that ends a pause in the air, you float if the rope that you're jumping has yet to pass. If it has passed, you land and don't spring again.
- If the browser asks for reduced motion, the title's jumper holds still. A run plays as usual.
- Ropes that are waiting for your spring can be paused again, and one press is then still the spring.
- A press during a stall that's too late for the rope doesn't end the pause, which you haven't seen yet.
- A lull counts even if it's over before the painting hangs. Any of the mouse's buttons puts it off, anywhere on the page, even while another is down.
- Drips and splashes leave no trace.
- A corner is the seal's square and a margin round it. The picture is trimmed to the ink alone, wherever you fell.
- The album also has "Step in", and "Close", which goes to the title or to the latest run.
- Only the ending gives your longest run. A painting from the album has its date there.
- An old painting and a new run with the same landings are two paintings to "Keep" if their buildings differ, and one if they don't.
- "Newest" goes by the device's clock.
- An address with a fragment that means nothing counts as a damaged link, unless it names a landscape.

## The code

| In site/src | |
|-|-|
| rules/ | A run, in whole numbers, with its claims |
| land/ | The landscape that a seed plans, and the three villages |
| ink/ | The shapes that each stroke leaves, their queue for the paper, the frame, the seal's corner and miniatures |
| scene/ | The camera, the people, the canvas and the replay |
| album/ | A painting's code, and the paintings that are stored |
| session.stet, frame_clock.stet | The aim and pauses, and how much time is played in a stall |
| play.stet, game_loop.stet | The run that's being played, and what begins it and moves it on |
| controls.stet, leftover_presses.stet | The keys and pointers, and when they may work the ending's buttons |
| display.stet, keeping.stet | The page's canvas, and what's stored of a run |
| app.stet, address.stet | Which screen shows |
| chords.stet | One of the mouse's buttons, while another is down |
| welcome.stet, hud.stet, finale.stet | The title, the run and its ending |
| album.stet, viewing.stet | The album, and a painting from it or from a link |
| gallery.stet | How any painting hangs |

The scripts in test/ drive the built page, to do what a page test can't. Each runs the folder of its name, through test/harness/. To run one alone, use `stet build && SITE=site/tmp/site test/stalls.sh`.

It uses Stet's look, icons, toasts, widgets/dialog and extra/zoomable. A pause isn't a dialog, since the press that ends it has to reach the game. It leaves out widgets/shortcuts, which doesn't hear a key being let go, and widgets/tabs, since the album's two orders are one list and not two panels. The one button with only an icon is a loudspeaker, so it does without widgets/tooltips.
