// The window loses the focus, without being hidden, 300 ms before a cue.
const paused = "1 stroke | Full and true | Paused. Press to carry on.";
await resize(1280, 800);
await beginStepped();
find(".stage").style.cssText = "";
await makeStrokes(1, 300);
dispatchEvent(new Event("blur"));
await frameAfter(0);
expectShown(paused);

// A tap that's far from the mark only ends the pause.
await tapFinger({ x: 100, y: 700 });
await playUntil(now + 2000);
expectShown("1 stroke | Full and true | Spring when you're ready.");

// Ropes that are waiting can be paused again, and one tap is still the spring.
tapAt(now, "Escape");
await frameAfter(100);
expectShown(paused);
tapAt(now);
await playUntil(now + 700);
expectShown("2 strokes | Full and true × 2 | Aim at the next mark, and spring as the ring turns red.");
