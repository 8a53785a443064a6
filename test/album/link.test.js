const isHung = (count) =>
  find(".craft")?.textContent.startsWith(`${count.toLocaleString("en")} strokes`) && !find(".mount").hidden;

// Every stroke is in a corner, which makes the most work for the seal.
function open(count) {
  location.hash = `painting=${codeOf(5, count, (beat) => [(beat % 2) * 2400, beat % 3 ? 0 : 1350])}`;
}

// A long link is painted over many frames, and isn't shown until it's whole.
open(5000);
let frames = 0;
await until(() => (frames += 1) && isHung(5000));
expect(frames >= 25, `5,000 strokes left the page only ${frames} frames`);

// This is about the longest address that Chromium takes. The page can be left before it's painted.
open(195_000);
await until(() => find(".craft").textContent.startsWith("195,000"));
expect(button("Save picture").disabled, "part of a painting could be saved");
button("Album").click();
await until(() => find(".album"));

open(900);
await until(() => isHung(900));
const whole = find("#painting").toDataURL();

navigator.clipboard.writeText = () => Promise.reject(new DOMException("no", "NotAllowedError"));
document.execCommand = () => false;
button("Copy link").click();
await until(() => find("dialog input"));
const link = `${location.origin}/${location.hash}`;
expect(find("dialog input").value == link, "a link that wasn't copied isn't shown");
expect(getSelection().toString() == link, "the link isn't ready to copy");
button("Done").click();

// The print is wiped, and then so is the sheet that it's being painted on again.
let sheetPen;
const { fill } = CanvasRenderingContext2D.prototype;
CanvasRenderingContext2D.prototype.fill = function () {
  sheetPen = this;
  fill.call(this);
};

find("#painting").getContext("2d").reset();
find("#painting").dispatchEvent(new Event("contextrestored"));
await until(() => sheetPen && !isHung(900));
sheetPen.reset();
await until(() => isHung(900));
expect(find("#painting").toDataURL() == whole, "a wipe changed the link's painting");
