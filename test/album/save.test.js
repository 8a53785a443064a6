// "Save picture" gives its file within five seconds, by the real clock. The page does that by
// clicking a link to the file, which this takes in the browser's place.
const files = new Map();
const { createObjectURL } = URL;
URL.createObjectURL = (file) => {
  const address = createObjectURL(file);
  files.set(address, file);
  return address;
};

let download;
HTMLAnchorElement.prototype.click = function () {
  download = { at: performance.now(), name: this.download, file: files.get(this.href) };
};

async function expectSavedInTime(what) {
  await until(() => !button("Save picture").disabled);
  download = undefined;
  const start = performance.now();
  button("Save picture").click();
  await until(() => download);
  const ms = download.at - start;
  expect(ms <= 5000, `saving ${what} took ${Math.round(ms)} ms`);

  const [saved, shown] = [await createImageBitmap(download.file), find("#painting")];
  expect(download.name == `${find("h2").textContent}.png`, `${what} was saved as ${download.name}`);
  expect(saved.width == shown.width && saved.height == shown.height, `${what} wasn't saved whole`);
}

await begin();
press(" ");
await until(() => find(".hung") && !find(".waiting"));
await expectSavedInTime("a run's painting");

// Mountains in the field's corners make the largest picture, of about 12 million pixels.
location.hash = `painting=${codeOf(7, 118, (beat) => [(beat % 2) * 2400, beat % 3 ? 0 : 1350])}`;
await until(() => find(".craft").textContent.startsWith("118 strokes"));
await expectSavedInTime("the largest picture");
