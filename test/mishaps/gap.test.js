// This takes over the page's frames, so that a tap can come between two of them.
await begin();
let drawFrame;
const realFrame = window.requestAnimationFrame;
window.requestAnimationFrame = (callback) => void (drawFrame = callback);
while (!drawFrame) await new Promise(realFrame);
find(".stage").style.cssText = "flex: none; width: 240px; height: 160px"; // That's quicker to draw.

const settle = () => new Promise((resolve) => setTimeout(resolve));
let now = performance.now();

async function frameAfter(ms) {
  drawFrame((now += ms));
  await settle();
}

function tapAt(time) {
  for (const type of ["keydown", "keyup"]) {
    const event = new KeyboardEvent(type, { key: " ", bubbles: true });
    find("main").dispatchEvent(Object.defineProperty(event, "timeStamp", { value: time }));
  }
}

function beatMs(beat) {
  if (beat < 8) return 1400 - 40 * beat;
  if (beat < 21) return 1080 - 24 * (beat - 8);
  return beat < 32 ? 768 - 16 * (beat - 21) : 592 - 4 * (beat - 32);
}

await frameAfter(0);
let cueAt = now;

async function playUntilJustBefore(beat) {
  cueAt += 0.27 * beatMs(beat - 1) + 0.73 * beatMs(beat);
  while (cueAt - 3 - now > 100) await frameAfter(100);
  await frameAfter(cueAt - 3 - now);
}

function expectShown(wanted) {
  const shown = [".count", ".verdict", ".hint"].map((it) => find(it).textContent).join(" | ");
  expect(shown == wanted, `the page shows "${shown}", and not "${wanted}"`);
}

for (let beat = 1; beat <= 100; beat += 1) {
  tapAt(cueAt);
  await playUntilJustBefore(beat);
}

// The rope comes about 89 ms into each of these gaps.
tapAt(now + 20);
await frameAfter(100);
expectShown("100 strokes | Full and true × 100 | ");
await playUntilJustBefore(101);
expectShown("101 strokes | Full and true × 101 | ");

tapAt(now + 95);
await frameAfter(100);
expectShown("101 strokes | Full and true × 101 | Paused. Press to carry on.");
