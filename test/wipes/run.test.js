// The sheet of paper and the seal aren't on the page, so this finds them as they're drawn on the
// stage. Only the seal is square.
let sheet, seal;
const stagePen = find(".stage").getContext("2d");
stagePen.drawImage = (image, ...place) => {
  if (image.width == image.height) seal = image;
  else sheet = image;
  CanvasRenderingContext2D.prototype.drawImage.call(stagePen, image, ...place);
};

// When its GPU restarts, a browser blanks its canvases for a while, and then resets their pens.
async function wipe(canvases, ms = 100) {
  for (const isLost of [true, false]) {
    for (const canvas of canvases) {
      canvas.getContext("2d").reset();
      canvas.getContext("2d").isContextLost = () => isLost;
      canvas.dispatchEvent(new Event(isLost ? "contextlost" : "contextrestored"));
    }

    if (isLost) await new Promise((resolve) => setTimeout(resolve, ms));
    await nextFrame();
  }
}

const everyCanvas = () => [...document.querySelectorAll("canvas"), sheet, seal];

// Paints one mountain, has the mishap as soon as `moment` is on the page, and returns the picture.
async function paint(moment, mishap) {
  await begin();
  press(" ");
  await until(() => find(moment));
  await mishap();

  // After a pause the ropes wait for a spring, so the second tap is a hop that clears none. These
  // are dated before any frame, so that a slow one can't make them presses in a stall.
  if (find(".hint")?.textContent.startsWith("Paused")) for (const time of [0, 0]) tapAt(time);
  await until(() => find(".hung"));
  const canvas = find("#painting");
  return canvas.getContext("2d").getImageData(0, 0, canvas.width, canvas.height).data;
}

// Once a pen has drawn a gradient, Chromium dithers its patterns by up to 2 parts in 255.
const areAlike = (a, b) => a.length == b.length && a.every((it, i) => Math.abs(it - b[i]) <= 2);

async function wipeForSeveralRopes() {
  await wipe(everyCanvas(), 3000);
  expect(find(".hint")?.textContent.startsWith("Paused"), "the ropes turned on a blank stage");
}

const undisturbed = await paint(".hung", () => {});
for (const [moment, mishap] of [
  [".hung", () => wipe([find("#painting")])],
  [".hung", () => wipe(everyCanvas())],
  [".gallery", () => wipe(everyCanvas())],
  [".gallery", () => wipe([seal, find("#painting")])],
  [".verdict", () => wipe([sheet])],
  [".verdict", wipeForSeveralRopes],
]) {
  const picture = await paint(moment, mishap);
  expect(areAlike(picture, undisturbed), `at ${moment}, ${mishap} changed the painting`);
}
