// Works the browser's own mouse and a finger, in a run whose frames have been taken over.
const mouseBits = { left: 1, right: 2, middle: 4 };
const mouse = { x: 0, y: 0, buttons: 0 };

// The browser makes the events, and this sets their time before the page hears them.
async function sendPointer(time, method, params) {
  const listening = new AbortController();
  await new Promise((resolve) => {
    for (const name of ["pointerdown", "pointermove", "pointerup"]) {
      const stamp = (event) => resolve(Object.defineProperty(event, "timeStamp", { value: time }));
      addEventListener(name, stamp, { capture: true, signal: listening.signal });
    }

    tellBrowser(method, params);
  });

  listening.abort();
  await settle();
}

async function tapFinger(place) {
  await sendPointer(now, "Input.dispatchTouchEvent", { type: "touchStart", touchPoints: [place] });
  await sendPointer(now, "Input.dispatchTouchEvent", { type: "touchEnd", touchPoints: [] });
}

function useMouse(time, type, button = "none") {
  return sendPointer(time, "Input.dispatchMouseEvent", { type, button, clickCount: 1, ...mouse });
}

function moveMouse(place) {
  Object.assign(mouse, place);
  const held = Object.keys(mouseBits).find((button) => mouse.buttons & mouseBits[button]);
  return useMouse(now, "mouseMoved", held);
}

async function setButton(button, isDown, time = now) {
  if (isDown == Boolean(mouse.buttons & mouseBits[button])) return;
  mouse.buttons ^= mouseBits[button];
  await useMouse(time, isDown ? "mousePressed" : "mouseReleased", button);
}

// Draws a frame, and returns the middle of the mark, which is the only line with long dashes.
async function findMark() {
  const pen = find(".stage").getContext("2d");
  const [corners, paths] = [[], []];
  pen.lineTo = (x, y) => corners.push({ x, y });
  pen.stroke = () => pen.getLineDash()[0] == 7 && paths.push(corners.slice(-40));
  await frameAfter(0);
  delete pen.lineTo;
  delete pen.stroke;
  const mean = (axis) => paths[0].reduce((sum, corner) => sum + corner[axis], 0) / paths[0].length;
  return { x: mean("x"), y: mean("y") };
}
