const aiming = "Aim at the next mark, and spring as the ring turns red.";
await beginStepped();
await makeStrokes(1, 3);

// The left button is clicked while the right is down.
await moveMouse({ x: 20, y: 100 });
await setButton("right", true);
await moveMouse(await findMark());
await setButton("left", true, cueAt);
await setButton("left", false, cueAt + 20);
await playUntilBeforeCue(2, 3);
expectShown(`2 strokes | Full and true × 2 | ${aiming}`);
await setButton("right", false);

// The left is let go of while the right is down.
await moveMouse(await findMark());
await setButton("left", true, cueAt);
await setButton("right", true, cueAt + 20);
await setButton("left", false, cueAt + 40);
await playUntil(cueAt + 600);
expectShown(`3 strokes | Full and true × 3 | ${aiming}`);
