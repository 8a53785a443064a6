// Escape comes 10 ms after a cue, and the last frame came 6 ms before it. One tap is then the spring.
await beginStepped();
await makeStrokes(2, 6);
tapAt(cueAt + 10, "Escape");
await playUntil(now + 500);
expectShown("2 strokes | Full and true × 2 | Paused. Press to carry on.");
tapAt((cueAt = now));
await playUntilBeforeCue(3, 6);
expectShown("3 strokes | Full and true × 3 | Aim at the next mark, and spring as the ring turns red.");

// In a stall, Escape takes the ropes no further than the cue, so the stroke is still full.
for (let beat = 4; beat <= 100; beat += 1) {
  tapAt(cueAt);
  await playUntilBeforeCue(beat, 3);
}

tapAt(now + 80, "Escape");
await playUntil(now + 500);
tapAt((cueAt = now));
await playUntilBeforeCue(101, 3);
expectShown("101 strokes | Full and true × 101 | ");

// Nothing waits after that spring.
await playUntil(now + 20);
await playUntil(now + 200);
expectShown("101 strokes | Full and true × 101 | Caught by the rope!");
