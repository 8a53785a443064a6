// Looks at the page, and presses its keys and buttons.
const find = (selector) => document.querySelector(selector);
const button = (label) => [...document.querySelectorAll("button")].find((it) => it.textContent == label);
const nextFrame = () => new Promise(requestAnimationFrame);
const tellBrowser = (method, params) => sendCommand(JSON.stringify({ method, params }));

function expect(isSo, complaint) {
  if (!isSo) throw new Error(complaint);
}

async function until(condition) {
  const deadline = performance.now() + 60_000;
  while (!condition()) {
    expect(performance.now() < deadline, `gave up waiting for ${condition}`);
    await nextFrame();
  }
}

async function resize(width, height) {
  tellBrowser("Emulation.setDeviceMetricsOverride", { width, height, deviceScaleFactor: 1, mobile: false });
  await until(() => innerWidth == width && innerHeight == height);
}

function sendKey(type, key) {
  find("main").dispatchEvent(new KeyboardEvent(type, { key, bubbles: true }));
}

function press(key) {
  sendKey("keydown", key);
  sendKey("keyup", key);
}

// Presses "Step in" or "Jump again", and leaves the ropes waiting.
async function begin() {
  await until(() => find("button.primary"));
  find("button.primary").click();
  await until(() => find(".hud"));
  await nextFrame();
}

function expectShown(wanted) {
  const shown = [".count", ".verdict", ".hint"].map((it) => find(it).textContent).join(" | ");
  expect(shown == wanted, `the page shows "${shown}", and not "${wanted}"`);
}
