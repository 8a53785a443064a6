// An album of 300 paintings of 100 strokes, none of which has been drawn before.
await until(() => find(".welcome"));
find("main").style.zoom = Math.min(innerWidth / 1280, innerHeight / 800);

async function msToFirstScreenful(firstSeed) {
  for (let seed = firstSeed; seed < firstSeed + 300; seed += 1) {
    const code = codeOf(seed, 100, (beat) => [300 + ((beat * 577) % 1800), 200 + ((beat * 311) % 1000)]);
    const record = { code, kept_at: new Date(), is_from_friend: false };
    localStorage.setItem(`painting/${seed}`, JSON.stringify(record));
  }

  const start = performance.now();
  location.hash = "album";
  await until(() => find("li"));
  const items = [...document.querySelectorAll("li")];
  const inView = items.filter((item) => item.getBoundingClientRect().top < innerHeight);
  expect(items.length == 300 && inView.length >= 12, `${inView.length} of ${items.length} are in view`);
  await until(() => inView.every((item) => item.querySelector("canvas")));
  const ms = performance.now() - start;

  location.hash = "";
  await until(() => find(".welcome"));
  localStorage.clear();
  return ms;
}

// Other tests may be using the machine, so the best of three counts.
const times = [];
for (const firstSeed of [1, 301, 601]) times.push(await msToFirstScreenful(firstSeed));
expect(Math.min(...times) < 2000, `the first screenful took ${times.map(Math.round)} ms`);
