// From 200 ms before a cue, no frame comes for 300 ms, and Space is tapped when the cue is due.
await beginStepped();
await makeStrokes(30, 200);
tapAt(now + 200);
await frameAfter(300);
await playUntil(now + 800);
expectShown("30 strokes | Full and true × 30 | Spring when you're ready.");
tapAt((cueAt = now));
await playUntilBeforeCue(31, 200);
expectShown("31 strokes | Full and true × 31 | ");

// A browser may tell of the tap only after the frame that ends the stall.
await frameAfter(300);
tapAt(now - 100);
await playUntil(now + 800);
expectShown("31 strokes | Full and true × 31 | Spring when you're ready.");
tapAt((cueAt = now));
await playUntilBeforeCue(32, 200);

// A tap soon after the stall is a spring, though it's early.
await frameAfter(300);
tapAt(now + 60);
cueAt += 200;
await playUntilBeforeCue(33, 200);
expectShown("33 strokes | A little thin | ");

// With no tap, nothing waits.
await frameAfter(300);
await playUntil(now + 400);
expectShown("33 strokes | A little thin | Caught by the rope!");
