// Every sound is made of tones, which this counts as they start.
let tones = 0;
const { start } = OscillatorNode.prototype;
OscillatorNode.prototype.start = function (time) {
  tones += 1;
  start.call(this, time);
};

async function tonesInOneStrokeRun(prepare) {
  tones = 0;
  await begin();
  prepare();
  press(" ");
  await until(() => find(".hung .row:not(.waiting)"));
  expect(find(".contents").textContent == "1 mountain", "the run didn't make one stroke");
  return tones;
}

// A frame takes the demonstration on by 100 ms at most, and its ropes come about once a second.
await resize(1280, 800);
await until(() => find(".welcome"));
const begunAt = performance.now();
let frames = 0;
await until(() => (frames += 1) > 30 && performance.now() > begunAt + 3000);
expect(tones == 0, `the demonstration started ${tones} tones`);

expect((await tonesInOneStrokeRun(() => {})) > 0, "a run started no tone");
const unwanted = await tonesInOneStrokeRun(() => find(".sound").click());
expect(unwanted == 0, `with the sound off, a run started ${unwanted} tones`);
