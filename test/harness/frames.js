// Plays a run a frame at a time. `now` is the time of the latest frame, and `cueAt` of the next cue.
let drawFrame, now, cueAt;
const settle = () => new Promise((resolve) => setTimeout(resolve));

// Begins a run, and takes over its frames, so that a press can come between two of them.
async function beginStepped() {
  await begin();
  const realFrame = window.requestAnimationFrame;
  window.requestAnimationFrame = (callback) => void (drawFrame = callback);
  while (!drawFrame) await new Promise(realFrame);
  find(".stage").style.cssText = "flex: none; width: 240px; height: 160px"; // That's quicker to draw.
  cueAt = now = performance.now();
  await frameAfter(0);
}

async function frameAfter(ms) {
  drawFrame((now += ms));
  await settle();
}

async function playUntil(time) {
  while (time - now > 100) await frameAfter(100);
  await frameAfter(time - now);
}

function tapAt(time, key = " ") {
  for (const type of ["keydown", "keyup"]) {
    const event = new KeyboardEvent(type, { key, bubbles: true });
    find("main").dispatchEvent(Object.defineProperty(event, "timeStamp", { value: time }));
  }
}

function beatMs(beat) {
  if (beat < 8) return 1400 - 40 * beat;
  if (beat < 21) return 1080 - 24 * (beat - 8);
  return beat < 32 ? 768 - 16 * (beat - 21) : 592 - 4 * (beat - 32);
}

// Moves `cueAt` on from the cue before this beat's, and draws a last frame `early` ms before it.
async function playUntilBeforeCue(beat, early) {
  cueAt += 0.27 * beatMs(beat - 1) + 0.73 * beatMs(beat);
  await playUntil(cueAt - early);
}

// Taps on each of a run's first cues, and stops `early` ms before the next.
async function makeStrokes(count, early) {
  for (let beat = 1; beat <= count; beat += 1) {
    tapAt(cueAt);
    await playUntilBeforeCue(beat, beat < count ? 3 : early);
  }
}
