// The other buttons change before each spring and again in the air, from every state to every other.
const states = [[], ["right"], ["middle"], ["right", "middle"]];
const count = () => Number(find(".count b").textContent);

async function holdOthers(held) {
  for (const button of ["right", "middle"]) await setButton(button, held.includes(button));
}

await beginStepped();
await makeStrokes(1, 400);
await moveMouse({ x: 20, y: 100 });
for (const before of states) {
  for (const during of states) {
    const beat = count();
    await holdOthers(before);
    await playUntil(cueAt - 3);
    await moveMouse(await findMark());
    await setButton("left", true, cueAt);
    await playUntil(cueAt + 100);
    await holdOthers(during);

    // A tap would have landed by now. The view has drifted since the spring, so this aims again.
    await playUntil(cueAt + 0.5 * beatMs(beat));
    await moveMouse(await findMark());
    expect(count() == beat, `going from [${before}] to [${during}] let go`);
    await setButton("left", false);
    await playUntilBeforeCue(beat + 1, 0.25 * beatMs(beat));
    const verdict = find(".verdict").textContent;
    expect(verdict == `Full and true × ${beat + 1}`, `[${before}] and [${during}] gave "${verdict}"`);
  }
}

// The left button lets go wherever the mouse has strayed to, whichever button went down first.
const sound = find(".sound").getBoundingClientRect();
for (const place of [{ x: sound.x + 9, y: sound.y + 9 }, { x: -30, y: -30 }]) {
  for (const before of [[], ["right"]]) {
    const beat = count();
    await holdOthers([]);
    await moveMouse({ x: 20, y: 100 });
    await holdOthers(before);
    await playUntil(cueAt - 3);
    await setButton("left", true, cueAt);
    await holdOthers(["right"]);
    await moveMouse(place);
    await setButton("left", false, cueAt + 20);
    await playUntilBeforeCue(beat + 1, 0.25 * beatMs(beat));
    expect(count() == beat + 1, `after [${before}], letting go at ${place.x} went unheard`);
  }
}

// Any button puts off the ending's lull, whichever other is down.
await holdOthers([]);
await moveMouse({ x: 20, y: 100 });
await playUntil(now + 600);
for (const held of Object.keys(mouseBits)) {
  await setButton(held, true);
  for (const clicked of Object.keys(mouseBits).filter((it) => it != held)) {
    await playUntil(now + 1000);
    await setButton(clicked, true);
    await setButton(clicked, false);
    expect(!find(".gallery .row:not(.waiting)"), `with the ${held} down, clicks left a lull`);
  }

  await setButton(held, false);
}

// Letting go doesn't.
await setButton("right", true);
await setButton("left", true);
await playUntil(now + 1000);
await setButton("left", false);
await playUntil(now + 600);
expect(find(".hung .row:not(.waiting)"), "the buttons never came");
