// Forges a painting's code, without the page's help.
function crc32(text) {
  let sum = ~0;
  for (const character of text) {
    sum ^= character.charCodeAt(0);
    for (let bit = 0; bit < 8; bit += 1) sum = (sum >>> 1) ^ (sum & 1 ? 0xedb88320 : 0);
  }

  return (~sum >>> 0).toString(16).padStart(8, "0");
}

// Forges the code of a painting of full strokes. `place` gives a beat's x and y, in units.
function codeOf(seed, count, place) {
  const words = new DataView(new ArrayBuffer(4 + count * 8));
  words.setUint32(0, seed);
  for (let beat = 0; beat < count; beat += 1) {
    const [x, y] = place(beat);
    words.setUint32(4 + beat * 8, x * 1000 * 2);
    words.setUint32(8 + beat * 8, y * 1000 * 1024 + 830);
  }

  const bytes = Array.from(new Uint8Array(words.buffer), (it) => String.fromCharCode(it)).join("");
  const body = btoa(bytes).replaceAll("+", "-").replaceAll("/", "_").replaceAll("=", "");
  return `${body}.${crc32(body)}`;
}
