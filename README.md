# Two Ropes Paint a Mountain

A Double Dutch game with ink-soaked ropes. Each rope that you clear slaps a stroke onto the paper where you land: eight mountains, then pines, then rooftops, and then birds for as long as you last. When you trip, the view rises to show the painting, signed with your sprawled outline.

It's written in Stet, whose pages are experimental. It has only been tried in Chromium.

    stet run --watch                  # serves it at http://127.0.0.1:8080
    stet prove --thorough
    stet test --thorough --scripts    # needs Chromium

## How to play

- **Aim** at the dashed mark with a mouse or a finger. The marks lay out a composed landscape, but you may land anywhere, and can steer in the air.
- **Press** to spring as the ring round your feet turns red. The higher you are when the rope passes, the fuller the stroke.
- **Let go** to come down. While you hold on you sink slowly, and a late spring can float over two ropes for two dry strokes.
- **Space** springs too, and aims for you. **Escape** pauses, and so does leaving the window.

Full strokes on the mark make a streak, which earns a star, a crane, a stag leap, the splits and a somersault. The finished painting can be zoomed, and saved as a PNG. The address names the landscape, so a friend can try the same one.

## The rules that it keeps

The proofs are about the rules in site/src/rules. The controls, the clock and all of the drawing are only tested.

| Rule | Proved | Only tested |
|-|-|-|
| Every mark can be reached in time. | Wherever the jumper is standing, at any speed and however near the rope is, one tap aimed at the mark clears the rope and paints on the mark. That tap is on the cue, or at once if the cue has gone. | The marks follow the landscape's plan, and are on the screen when they do. Pointing at one aims at it. |
| You only trip when a rope visibly catches you. | A run only ends with the middle of a rope at the jumper's feet. If a rope comes down and the run goes on, it was beneath them. | The rope is drawn there, with the jumper in view. The ropes wait if the page stalls. |
| The picture has exactly the strokes that you made. | Once you've landed or fallen, there's one stroke for each rope that you cleared. A stroke is only added where you come down, and is never changed or lost. | The picture's pixels match its strokes, at sampled points of two short runs. The frame cuts off no ink. Worse timing leaves less ink. |
| A short run is worth keeping. | Nothing. | The first press paints a full mountain, however long it's held. Whether it's handsome was judged by eye. |

It's also proved that the ropes never slow down. The order of the sounds is tested, but nobody has listened to them.

## Choices that the brief left open

- One stroke is one whole thing: a mountain, a pine, a building, a boat or a flight of birds. Boats count as rooftops.
- Missing a mark ends a streak, but not the run. The next mark is brought within reach.
- A hop that clears no rope paints nothing. If you clear one rope and are caught by the next before you land, the first still paints, where you fall.
- Drips and splashes leave no trace, and the signature goes where you fell.

## The code

| In site/src | |
|-|-|
| rules/ | A run, in whole numbers, with its claims |
| land/ | The landscape that a seed plans |
| ink/ | The shapes that each stroke leaves |
| scene/ | The camera, the people and the canvas |
| session.stet, play.stet | The clock and the aim, and the page's state |
| app.stet, welcome.stet, hud.stet, gallery.stet | The views |

It uses Stet's look, icons, toasts and extra/zoomable. It leaves out widgets/shortcuts, which doesn't hear a key being let go, and widgets/dialog, since the press that ends a pause has to reach the game. The one button with only an icon is a loudspeaker, so it does without widgets/tooltips.
