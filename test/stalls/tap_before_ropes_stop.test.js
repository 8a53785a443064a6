// Taps that come between two frames, in a gap that covers both the cue and the rope.
await beginStepped();
await makeStrokes(100, 3);

// The rope comes about 89 ms into each of these gaps.
tapAt(now + 20);
await frameAfter(100);
expectShown("100 strokes | Full and true × 100 | ");
await playUntilBeforeCue(101, 3);
expectShown("101 strokes | Full and true × 101 | ");

tapAt(now + 95);
await frameAfter(100);
expectShown("101 strokes | Full and true × 101 | Paused. Press to carry on.");
