const find = (selector) => document.querySelector(selector);
const button = (label) => [...document.querySelectorAll("button")].find((it) => it.textContent == label);
const nextFrame = () => new Promise(requestAnimationFrame);

function expect(isSo, complaint) {
  if (!isSo) throw new Error(complaint);
}

async function until(condition) {
  const deadline = performance.now() + 60_000;
  while (!condition()) {
    expect(performance.now() < deadline, `gave up waiting for ${condition}`);
    await nextFrame();
  }
}

function sendKey(type, key) {
  find("main").dispatchEvent(new KeyboardEvent(type, { key, bubbles: true }));
}

function press(key) {
  sendKey("keydown", key);
  sendKey("keyup", key);
}

// Presses "Step in" or "Jump again", and leaves the ropes waiting.
async function begin() {
  await until(() => find("button.primary"));
  find("button.primary").click();
  await until(() => find(".hud"));
  await nextFrame();
}

// Once a script has taken over the page's frames, `now` is the time of the latest.
let drawFrame, now, cueAt;
const settle = () => new Promise((resolve) => setTimeout(resolve));

// Begins a run, and takes over its frames, so that a press can come between two of them.
async function beginStepped() {
  await begin();
  const realFrame = window.requestAnimationFrame;
  window.requestAnimationFrame = (callback) => void (drawFrame = callback);
  while (!drawFrame) await new Promise(realFrame);
  find(".stage").style.cssText = "flex: none; width: 240px; height: 160px"; // That's quicker to draw.
  cueAt = now = performance.now();
  await frameAfter(0);
}

async function frameAfter(ms) {
  drawFrame((now += ms));
  await settle();
}

async function playUntil(time) {
  while (time - now > 100) await frameAfter(100);
  await frameAfter(time - now);
}

function tapAt(time, key = " ") {
  for (const type of ["keydown", "keyup"]) {
    const event = new KeyboardEvent(type, { key, bubbles: true });
    find("main").dispatchEvent(Object.defineProperty(event, "timeStamp", { value: time }));
  }
}

const mouseBits = { left: 1, right: 2, middle: 4 };
const mouse = { x: 0, y: 0, buttons: 0 };

// The browser makes the events, and this sets their time before the page hears them.
async function useMouse(time, type, button = "none") {
  const listening = new AbortController();
  await new Promise((resolve) => {
    for (const name of ["pointerdown", "pointermove", "pointerup"]) {
      const stamp = (event) => resolve(Object.defineProperty(event, "timeStamp", { value: time }));
      addEventListener(name, stamp, { capture: true, signal: listening.signal });
    }

    sendMouse(JSON.stringify({ type, button, clickCount: 1, ...mouse }));
  });

  listening.abort();
  await settle();
}

function moveMouse(place) {
  Object.assign(mouse, place);
  const held = Object.keys(mouseBits).find((button) => mouse.buttons & mouseBits[button]);
  return useMouse(now, "mouseMoved", held);
}

async function setButton(button, isDown, time = now) {
  if (isDown == Boolean(mouse.buttons & mouseBits[button])) return;
  mouse.buttons ^= mouseBits[button];
  await useMouse(time, isDown ? "mousePressed" : "mouseReleased", button);
}

// Draws a frame, and returns the middle of the mark, which is the only line with long dashes.
async function findMark() {
  const pen = find(".stage").getContext("2d");
  const [corners, paths] = [[], []];
  pen.lineTo = (x, y) => corners.push({ x, y });
  pen.stroke = () => pen.getLineDash()[0] == 7 && paths.push(corners.slice(-40));
  await frameAfter(0);
  delete pen.lineTo;
  delete pen.stroke;
  const mean = (axis) => paths[0].reduce((sum, corner) => sum + corner[axis], 0) / paths[0].length;
  return { x: mean("x"), y: mean("y") };
}

function beatMs(beat) {
  if (beat < 8) return 1400 - 40 * beat;
  if (beat < 21) return 1080 - 24 * (beat - 8);
  return beat < 32 ? 768 - 16 * (beat - 21) : 592 - 4 * (beat - 32);
}

// Moves `cueAt` on from the cue before this beat's, and draws a last frame `early` ms before it.
async function playUntilBeforeCue(beat, early) {
  cueAt += 0.27 * beatMs(beat - 1) + 0.73 * beatMs(beat);
  await playUntil(cueAt - early);
}

// Taps on each of a run's first cues, and stops `early` ms before the next.
async function makeStrokes(count, early) {
  for (let beat = 1; beat <= count; beat += 1) {
    tapAt(cueAt);
    await playUntilBeforeCue(beat, beat < count ? 3 : early);
  }
}

function expectShown(wanted) {
  const shown = [".count", ".verdict", ".hint"].map((it) => find(it).textContent).join(" | ");
  expect(shown == wanted, `the page shows "${shown}", and not "${wanted}"`);
}

function crc32(text) {
  let sum = ~0;
  for (const character of text) {
    sum ^= character.charCodeAt(0);
    for (let bit = 0; bit < 8; bit += 1) sum = (sum >>> 1) ^ (sum & 1 ? 0xedb88320 : 0);
  }

  return (~sum >>> 0).toString(16).padStart(8, "0");
}

// Forges the code of a painting of full strokes. `place` gives a beat's x and y, in units.
function codeOf(seed, count, place) {
  const words = new DataView(new ArrayBuffer(4 + count * 8));
  words.setUint32(0, seed);
  for (let beat = 0; beat < count; beat += 1) {
    const [x, y] = place(beat);
    words.setUint32(4 + beat * 8, x * 1000 * 2);
    words.setUint32(8 + beat * 8, y * 1000 * 1024 + 830);
  }

  const bytes = Array.from(new Uint8Array(words.buffer), (it) => String.fromCharCode(it)).join("");
  const body = btoa(bytes).replaceAll("+", "-").replaceAll("/", "_").replaceAll("=", "");
  return `${body}.${crc32(body)}`;
}
