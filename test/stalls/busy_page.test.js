// The first tap lands after 604 ms. This keeps the page from drawing for a second and a half, and
// presses and lets go all the while.
await begin();
for (let presses = 0; presses < 15; presses += 1) {
  for (const type of ["keydown", "keyup"]) {
    sendKey(type, " ");
    for (const end = performance.now() + 50; performance.now() < end; );
  }
}

press("Escape");
await until(() => find(".hint").textContent.startsWith("Paused"));
expect(find(".count b").textContent == "0", "presses turned the ropes while nothing was drawn");
