// When its GPU restarts, a browser blanks its canvases and resets their pens.
function wipe(canvases) {
  for (const canvas of canvases) canvas.dispatchEvent(new Event("contextlost"));
  for (const canvas of canvases) canvas.getContext("2d").reset();
  for (const canvas of canvases) canvas.dispatchEvent(new Event("contextrestored"));
}

await begin();
press(" ");
await until(() => find(".hung"));
const painted = find("#painting").toDataURL();
wipe([find("#painting")]);
await nextFrame();
expect(find("#painting").toDataURL() == painted, "a wipe changed the painting");
