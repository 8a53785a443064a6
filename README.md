# Two Ropes Paint a Mountain

This is a Double Dutch game in which you paint an ink landscape by jumping. Each rope that you clear slaps a stroke onto the paper where you land. You paint eight mountains, then pines, then rooftops, and then birds for as long as you last. When you trip, the view rises to show the painting, sealed with your sprawled outline.

It's a web page with no server, written in Stet, whose pages are experimental. It has only been tried in Chromium.

## Start it

    stet run --watch

Open http://127.0.0.1:8080/?landscape=7, choose "Step in", tap Space once, and wait. You clear one rope, the next one catches you, and your first painting is hung with this label:

    Drifting Cloud over Lost Sandal River
    1 mountain
    1 stroke: 1 full, 1 on the mark
    Your longest run: 1 stroke
    Kept in your album

"Copy link" then gives an address that holds the painting itself, and ends in `#painting=AAAABwArGC0edKc-.c7fb0634`.

## Play it

- **Aim** at the dashed mark with a mouse or a finger. The marks lay out a landscape, but you may land anywhere, and can steer in the air.
- **Press** to spring as the ring round your feet turns red. That moment is called the **cue**. The higher you are when the rope passes, the fuller the stroke.
- **Let go** to come down. While you hold on you sink slowly, and a late spring can float over two ropes for two dry strokes.
- **Space** springs too, and aims for you.
- **Escape** pauses, and another press carries on.

Full strokes on the mark make a streak, which earns a star, a crane, a stag leap, the splits and a somersault. You can zoom a finished painting, save it as a PNG, or watch it painted again, and you'll find it later in your **Album**.

## What is proved, in brief

It's proved that every mark can be reached in time, that you only trip when a rope is at your feet, and that the ropes wait for you after a pause. It's also proved that a run has one stroke for each rope that you cleared, and that a link gives back those very strokes.

The proofs are about the game's own record of a run or a painting, and don't rule out a crash. No rule rests on the code's checking its own answer. All that joins the record to the browser is only tested: the keys and the pointer, the clock, the camera and everything that's drawn.

    stet prove --thorough
    stet test --thorough --scripts    # needs Chromium and Python

## The rules

### The controls

These are only tested:
- Pointing at a mark aims at it, even after the window is resized or zoomed. Of several fingers, the one that pressed last steers.
- The mouse's left button springs and lets go, whatever other buttons are down. The others do neither.
- After Space, the aim stays on the mark until the mouse's button or a finger is pressed on the paper. The keyboard doesn't steer.
- Missing a mark ends a streak, but not the run.
- Whenever a run or its ending is on screen, the address names its landscape, so a friend can try the same one.
- The title's demonstration is silent, and so is a run with "Sound" switched off. The order of the sounds is tested, but nobody has listened to them.
- If the browser asks for reduced motion, the title's jumper holds still. A run plays as usual.

### Every mark can be reached in time

These are proved:
- A new mark only appears at a landing, and holds still until the next.
- From the ground, anywhere, at any speed and however near the rope is, you can clear that rope and paint on the mark, if you aim at it throughout the jump. That holds after a miss too.
  - If you're standing, tap on the cue, or at once if the cue has gone.
  - If you pressed on the way down and are springing again, hold on until the rope has passed. A tap from there can trip you.
- That jump is no faster than any other. The ropes don't wait for it, and never slow down.

These are only tested:
- The marks follow the landscape's plan, and each is drawn, in the frames of two short runs.
- A far mark can appear beyond the screen's edge. It's in view by the cue, or at once if the cue has gone, unless you've already jumped away.

### You only trip when a rope visibly catches you

These are proved:
- You only trip when the middle of a rope is at your feet, and they're no more than ankle high. If a rope comes down and the run goes on, it passed beneath you.
- You're never caught on the way up, however late you sprang.

These are only tested:
- Both ropes and the jumper are drawn where the rules have them, in each frame of a short run. A standing jumper's ring is red in each frame from the cue on.
- Either rope is seen on the ankles that it catches, with the jumper in view. No words or buttons cover those feet, in windows from 320 by 300 up, and the view rises from there without a leap.

### Pauses and stalls

A **stall** is a time when the browser draws no frames. After a pause or a stall the ropes may **wait**, which means that they go no further than a cue at which you're standing until you next spring. Springing straight from a landing, by holding on, counts as your spring.

These are proved:
- Neither the ropes nor the jumper move during a pause, and after any pause the ropes wait.
- If you're standing before the cue, a press is a spring unless it ends a pause, or a stall has stopped the ropes. Then you stay standing, and the ropes wait.
- If you're standing from the cue on, a press is always a spring, even if it ends a pause. The one exception is a stall's pause that has yet to be shown.
- If you're standing before the cue and stay there, the rope can't catch you until there has been a frame for the red ring.
- A stall only ever pauses the game at the cue, with you standing.

These are only tested, for pauses:
- The game pauses when you press Escape, leave the window, or go Back or Forward. It also pauses if the browser can't draw at all, as when its GPU restarts.
- If you're standing, Escape just after the cue pauses with the ring red, even if no frame has shown it yet.
- A jump that's paused in the air keeps its aim until it lands, whatever ends the pause and wherever a pointer goes. The next is aimed as usual.
- If you hold the press that ends a pause in the air, you float if the rope that you're jumping has yet to pass. If it has passed, you land and don't spring again.
- Waiting ropes do go on as far as the cue, where the ring is red and the hint says "Spring when you're ready." They can be paused again, and one press is then still the spring.
- The ropes don't wait for someone who lands after the cue. Once a run has begun, they only ever wait in the two cases that are proved above.

These are only tested, for stalls:
- The ropes stop a tenth of a second into a stall, whatever is pressed meanwhile. The game can tell that a press came in the rest of it, even if the browser reports that press late.
- If a stall would have you caught before any frame has shown the ring red, the game pauses, provided that you were standing at the cue. That includes a landing in the same stall. A tap that comes down after the cue can still trip you, since the rope is seen to catch.
- Nothing pauses if the red ring is shown in time, or if you press in time during the stall, and that press counts. A press that's too late for the rope doesn't end the pause, which you haven't seen yet.

### The picture has exactly the strokes that you made, and one seal

One stroke is one whole thing: a mountain, a pine, a building, a boat or a flight of birds.

These are proved:
- Once you've landed or fallen, there's one stroke for each rope that you cleared, so a hop that clears none paints nothing.
- A stroke is only added where you come down, and is never changed or lost. If you clear one rope and the next catches you before you land, the first still paints, where you fall.
- A stroke records how far up you were as its rope passed. A tap on the cue counts as full, and a rope that's barely cleared as dry.
- A stroke counts as on the mark if you land inside the dashed ring, and not otherwise.
- In a run, each stroke that's sent to the paper has all its ink laid once, in order, with none added.

These are only tested:
- The page sends the run's strokes to the paper, and their ink shows during the run. Worse timing leaves less ink, and drips and splashes leave none. Sampled pixels match a model in runs of up to 118 strokes, though the model takes a stroke's shapes from the game's own code.
- The picture is trimmed to the ink alone, wherever you fell, and the frame cuts none of it off.
- The seal is the fallen jumper's outline, and appears where you fall. By the time the painting hangs, it has moved to the corner with least ink, and nothing else is red. A corner is the seal's square and a margin round it, and ties go clockwise from the top left.
- If the browser wipes its canvases, during a run or after it, the same picture is painted again. The test only imitates the wipe.
- The first press paints a full mountain, however long it's held. Whether so short a run is worth keeping was judged by eye.

### Every run paints the village that its landscape's name calls for

| Name | Village | Strokes 22 to 29, in order |
|-|-|-|
| Heron, Wild Goose, Skipping Stone | A fishing hamlet | cottage, cottage, cottage, pavilion, cottage, cottage, cottage, cottage |
| Hermit’s, Cold Moon, Lost Sandal | A monastery | hall, pavilion, pagoda, hall, hall, pavilion, pagoda, pavilion |
| Two Sisters, Long Rope, Plum Blossom | A town | pagoda, cottage, hall, cottage, cottage, hall, cottage, pavilion |

These are proved:
- A painting with a rooftop records which village its landscape had.
- A painting from when every landscape had the town still reads as the town, whatever its name.

These are only tested:
- Each of the 99,999 landscapes plans the buildings that its name calls for, and then three boats. A village changes nothing of a landscape's title, marks, mountains, pines or birds.
- Those buildings are the ones painted. Each goes by its stroke's number, wherever you land and however dry it is, and includes the bank that it stands on. A boat has no ground beneath it.
- The label counts all eleven strokes as rooftops, and doesn't name the village.
- An old painting has the ink that it had, and shows its town from a link, in the album and as it's watched. "Jump this landscape" starts a new run, with the village that the name calls for.

### The finished painting can be seen, and leftover presses never discard it

These are only tested:
- In any window from 320 by 300 up, the painting is at least 240 pixels wide or 150 high, at the ending, from the album and from a link. That's tried in ninety sizes.
- The label and the buttons keep clear of it. In a small window they shrink, and the label scrolls, with "Couldn't keep this painting" first if it applies.
- The ending's six buttons appear once the painting is hung and there has been a lull since the trip. Then they stay, and a press that began earlier never works them.
- A lull is 1.5 seconds in which no press began, of Space, a finger or any of the mouse's buttons, anywhere on the page, even while another is down. It counts even if it's over before the painting hangs.
- "Save picture" gives the picture that's on the wall, within five seconds.
- "Watch it painted" starts from bare paper, lays the strokes in order, and ends with the seal. Saving or copying meanwhile gives the whole painting.

A replay's count of the strokes that are due is proved. The first starts at once, and then four a second, or evenly over 20 seconds if there are more than 80.

The zoom buttons lie on the painting in any window, and only show while it's pointed at or has the focus. That's neither proved nor tested.

### A kept painting only leaves the album when you remove it

These are proved:
- Only the "Remove" button's action asks for a removal, and a removal touches just one painting.
- Adding a painting to the album only ever asks to fill an empty place.
- The album lists each painting that was read, once. It's newest first, or by choice longest first, with ties newest first.

These are only tested:
- Every run is kept in this browser from the moment that the rope catches, and the ending says whether that worked. Two identical runs are two paintings. The demonstration and unfinished runs aren't kept.
- Nothing else takes a painting. None is dropped to make room, two tabs never lose each other's, and storing spare copies, your longest run or the sound setting leaves them alone.
- A browser that's killed can lose its latest writes, so each painting has a spare copy, which puts it back.
- The album shows every painting that can be read. The others are counted, and left stored.
- "Remove" asks first, takes only the painting that's shown, and leaves your longest run alone.
- Only the ending gives your longest run. A painting from the album has its date there, which goes by the device's clock, as "newest" does.
- A miniature has its painting's frame, seal and ink, though its hairlines are a little darker.
- The album works with the keyboard, with Back, and on a phone. It has "Step in", and "Close", which goes to the title or to the latest run.
- With 300 paintings of 100 strokes, its first screenful shows within two seconds. That jumping is as smooth with a full album was only measured by hand.

### A painting from the album or a link is the one that was made, or it isn't shown

A link and the album hold a painting as the same line of text, which is called its code.

These are proved:
- A code reads back as the same landscape's number, the same village and the very same strokes, however many there are.
- A code is refused if it's cut short anywhere, or any one byte is changed. Wider damage is left to its 32-bit checksum, which doesn't stop anyone forging a painting.
- For up to 150 strokes, a code has at most 1,615 characters. That keeps a link within 2,000, if the page's own address takes no more than 375.

These are only tested:
- A code is painted afresh, and gives the same picture and label that its run ended with.
- A link whose code is refused is called damaged. So is an address whose fragment means nothing, unless it names a landscape.
- No link crashes or freezes the page. A long one is painted over many frames, and only shown once it's whole.
- Looking at a link stores nothing. "Keep" adds its painting, dated now and marked "From a friend", and it never counts as your longest run.
- "Keep" adds nothing if the album already has that landscape with those very strokes. An old painting and a new run with the same landings are two paintings if their buildings differ, and one if they don't.
- If the browser refuses to copy a link, it's shown for you to copy.

## Limits

- If the browser is killed within seconds of a change, "Your longest run" can come back shorter, and a painting that was just removed can return. A painting that was just kept can at first be missing at its own address, though the album lists it.
- A run's painting that couldn't be kept gets no second try. A deliberate "Jump again", "New landscape" or reload discards it, without asking.
- "Keep" takes a link of any length, so a few huge ones can fill the browser.
- A painting that can't be read isn't put back from its spare copy, and can't be removed.
- Clearing the site's data erases the album.
- The longest link that Chromium takes has about 195,000 strokes, and took three and a half minutes to paint. A replay of many thousands of strokes can fall behind.
- Saving during a replay isn't timed by a test, and took seven seconds with every core overloaded. A full album took three seconds to show when its workers' Wasm couldn't be loaded.
- Small windows are tested in one font. With a wider one, the last button may have to be scrolled to.

## The code

| In site/src | What it holds |
|-|-|
| rules/ | A run, in whole numbers, with its claims |
| land/ | The landscape that a seed plans, and the three villages |
| ink/ | Each stroke's shapes, their queue for the paper, the frame and the seal's corner, and miniatures |
| scene/ | The camera, the people, the paper, reprints and replays |
| album/ | A painting's code, and the paintings that are stored |
| session.stet | The aim, pauses, and what a press does |
| frame_clock.stet | Stalls, and how much time is played |
| play.stet | The run that's being played |
| game_loop.stet | What begins a run, and what happens in each frame |
| controls.stet, chords.stet | The keys and pointers, and one of the mouse's buttons while another is down |
| leftover_presses.stet | When the ending's buttons appear, and which presses work them |
| display.stet | The page's canvas |
| keeping.stet | What's stored as a run ends |
| tune.stet, speaker.stet | The sounds |
| app.stet, address.stet | Which screen shows, and the address |
| welcome.stet, hud.stet, finale.stet | The title, the words over a run, and its ending |
| album.stet, viewing.stet | The album, and a painting from it or from a link |
| gallery.stet, tally.stet | How any painting hangs, and its label |
| point.stet, area.stet, chance.stet | Geometry, and seeded random numbers |

A .tests file is named for the module or the subject that it tests, except for helpers.tests, canvas_model.tests and png_reader.tests, which the others share. Spec functions and the tests' models stay apart from the code that they check.

The scripts in test/ drive the built page, to do what a page test can't. Each runs the folder of its name, through test/harness/. To run one alone, use `stet build && SITE=site/tmp/site test/stalls.sh`.

The page uses Stet's look, icons, toasts, widgets/dialog and extra/zoomable. A pause isn't a dialog, since the press that ends it has to reach the game. It leaves out widgets/shortcuts, which doesn't hear a key being let go, and widgets/tabs, since the album's two orders are one list and not two panels. The one button with only an icon is a loudspeaker, so it does without widgets/tooltips.
