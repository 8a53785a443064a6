@import "stet/look";

@palette { color: #c7382a }

:root {
  --paper: #f8f5ed;
  --ink: #14161b;
  --faded-ink: #5d5953;
  --vermilion: #c7382a;
  --coral: #f08a6c;
  --floor: #2b2926;
  --silk: #cfc3a4;
  --dim: #b9b2a4;
  --font-sans: "Iowan Old Style", "Palatino Linotype", Palatino, Georgia, "Liberation Serif", serif;
  --font-heading: var(--font-sans);
  --font-size: 17px;
  --radius: 3px;
}

main {
  position: fixed;
  inset: 0;
  display: flex;
  overflow: hidden;
  background: var(--paper);
  color: var(--ink);
  -webkit-user-select: none;
  user-select: none;
}

.stage {
  flex: 1 1 0;
  width: 100%;
  min-width: 0;
  height: 100%;
  min-height: 0;
  cursor: crosshair;
  outline: none;
  touch-action: none;
  -webkit-tap-highlight-color: transparent;
}

/* The title */

.welcome {
  order: -1;
  display: grid;
  align-content: safe center;
  justify-items: start;
  gap: clamp(0.5rem, 2.8vh, 1.4rem);
  width: 23.5rem;
  padding: 1rem 2.25rem;
  overflow-y: auto;
  border-right: 6px solid var(--silk);
  background: var(--floor);
  color: var(--paper);
}

.welcome > * { margin: 0 }
.welcome h1 { font-size: clamp(1.5rem, 7vh, 3.5rem); font-weight: 400; line-height: 1.02; text-wrap: wrap }
.welcome h1 span { white-space: nowrap }
.welcome dl { display: grid; grid-template-columns: auto 1fr; gap: 0.3rem 0.8rem }
.welcome dt { color: var(--coral); font: inherit; font-style: italic }
.welcome dd { margin: 0 }
.welcome button { height: auto; padding: 0.6rem 2.2rem; font-size: 1.2rem }
.welcome button:not(.primary) { padding-inline: 1.4rem; background: none; color: inherit }
.welcome small { color: var(--dim) }

@media (max-width: 700px) and (orientation: portrait) {
  main { flex-direction: column-reverse }

  .welcome {
    gap: 0.7rem;
    width: auto;
    padding: 1.25rem;
    border-top: 6px solid var(--silk);
    border-right: 0;
  }

  .welcome h1 { font-size: 1.7rem }
}

/* Over the game */

.hud {
  position: absolute;
  inset: 0 0 auto;
  display: flex;
  justify-content: space-between;
  align-items: baseline;
  padding: 1rem clamp(1rem, 3vw, 2rem) min(5rem, 9vh);
  background: linear-gradient(rgb(248 245 237 / 0.92) 45%, transparent);
  white-space: nowrap;
  pointer-events: none;
}

.hud p { margin: 0 }
.count b { font-size: 2.5rem; font-weight: 400; line-height: 1 }
.verdict { position: absolute; font-style: italic; animation: appear 0.25s }
.verdict b { color: var(--vermilion) }

.subjects {
  display: flex;
  gap: clamp(0.5rem, 2vw, 1.5rem);
  margin: 0;
  padding: 0;
  color: var(--faded-ink);
  font-size: clamp(0.8rem, 2.5vw, 1.05rem);
  list-style: none;
}

.subjects li { margin: 0 }

.subjects [aria-current="true"] {
  border-bottom: 2px solid var(--vermilion);
  color: var(--ink);
}

.hint {
  position: absolute;
  inset: auto 3.5rem 1.2rem;
  width: fit-content;
  margin: 0 auto;
  padding: 0.5rem 1.2rem;
  border-radius: var(--radius);
  background: var(--ink);
  color: var(--paper);
  text-align: center;
  pointer-events: none;
}

.hint:empty { display: none }
.sound { position: absolute; right: 0.75rem; bottom: 1.2rem; background: var(--paper); color: var(--ink) }

/* The camera only keeps the jumper's feet out of the top quarter and the bottom eighth. */
@media (max-height: 580px) {
  .hud { padding-top: 0.25rem }
  .hint { bottom: 0.25rem; padding-block: 0.1rem; font-size: 0.85rem }
  .sound { right: 0; bottom: 0 }
}

/* The finished painting */

.gallery {
  /* A painting that isn't 240 pixels wide has to be 150 high, and this has two to spare. */
  --least-wall-height: 152px;

  position: absolute;
  inset: 0;
  display: grid;
  grid-template: minmax(var(--least-wall-height), 1fr) minmax(0, auto) / minmax(0, 1fr);
  gap: 1.75rem;
  padding: clamp(1.25rem, 4vmin, 2.5rem);
  background: var(--floor);
  color: var(--paper);
  visibility: hidden;
}

.gallery.hung { visibility: visible }
.wall { container-type: size; display: grid; place-items: center }
.mount { transition: box-shadow 0.6s }
.hung .mount { box-shadow: 0 0 0 1px #8a7a58, 0 0 0 9px var(--silk), 0 14px 36px 8px rgb(0 0 0 / 0.45) }
.mount canvas { display: block; width: 100% }

/* The print stays whole beneath a replay, ready to be saved. */
.picture { position: relative }
.picture:has(#replay) #painting { visibility: hidden }
#replay { position: absolute; inset: 0 }

/* "Stop" is as wide as the words that it replaces, so that nothing moves. */
.watch { flex-direction: column; gap: 0 }
.watch::after { content: "Watch it painted"; height: 0; overflow: hidden; visibility: hidden }

/* The zoom buttons lie over the painting, so they only show when they're wanted. A finger pinches. */
.mount:not(:hover, :focus-within) button { opacity: 0 }

:is(.gallery, .album, .welcome) .row > button:not(.primary) { border: 1px solid #6d675c }

.gallery footer {
  display: flex;
  flex-wrap: wrap;
  justify-content: space-between;
  align-items: center;
  gap: 1rem 2rem;
  width: min(100%, 64rem);
  margin-inline: auto;
}

/* A toast would otherwise lie over the buttons. */
.gallery .toasts { --toasts-inset: 1rem 1rem auto auto }

/* The buttons keep their room while they wait, so that the painting doesn't move when they come. */
.gallery .waiting { visibility: hidden }

.gallery footer .row { flex: 0 1 29rem }
.gallery footer button { flex: auto }
.hung footer { animation: appear 0.6s }
.label h2 { margin: 0 0 0.25rem; font-size: 1.5rem; font-style: italic; font-weight: 400 }
.label p { margin: 0 }
.craft, .best, .kept { color: var(--dim) }
.kept.refused { color: var(--coral) }

/* The rest is for smaller windows. No query here sets anything that another one in force does. */

/* A tall phone has narrower buttons, which fill their rows. */
@media (max-width: 460px) and (height > 600px) {
  .gallery footer .row { min-width: 100%; gap: 0.45rem }
  .gallery footer button { padding-inline: 0.4rem; font-size: 0.9rem }
}

/* Where room may run short, the painting and the buttons keep theirs, and the label scrolls. With a
   wide font the last buttons can scroll too. The padding is for a focused one's ring. */
@media (max-width: 460px) and (max-height: 760px),
  (max-width: 600px) and (max-height: 600px),
  (max-height: 500px) {
  .gallery footer {
    flex-flow: column;
    justify-content: safe center;
    align-items: stretch;
    width: auto;
    margin: -4px;
    padding: 4px;
    overflow-y: auto;
    scrollbar-width: thin;
  }

  .gallery footer .row { flex: none }
  .label { display: grid; min-height: 1.5rem; overflow-y: auto; scrollbar-width: thin }
}

/* The lowest windows also have smaller words, with a refusal first so that it needs no scrolling. */
@media (max-width: 600px) and (max-height: 600px), (min-width: 601px) and (max-height: 500px) {
  .gallery { font-size: 0.9rem }
  .label .refused { order: -1 }

  /* A wide one has the label and the buttons beside the painting. */
  @media (min-width: 601px) {
    .gallery { grid-template: minmax(0, 1fr) / minmax(0, 1fr) 17rem }
    .label h2 { font-size: 1.15rem }
  }

  /* A narrow one squeezes them in beneath it. */
  @media (max-width: 600px) {
    .gallery { gap: 14px; padding: 12px 12px 8px }
    .gallery footer { gap: 6px; line-height: 1.25 }
    .gallery footer .row { gap: 5px }
    .gallery footer button { height: 30px; min-height: 0; padding: 0 0.3rem; font-size: 0.8rem }
    .label h2 { margin: 0; font-size: 1rem }
  }
}

/* The album */

.album {
  flex: 1;
  display: flex;
  flex-direction: column;
  gap: 1.5rem;
  min-width: 0;
  min-height: 0;
  padding: clamp(1rem, 4vmin, 2rem) max(1rem, 3vw, 50vw - 42rem) 3rem;
  overflow-y: auto;
  background: radial-gradient(120% 70% at 50% 0, #3b3731, transparent) var(--floor);
  color: var(--paper);
}

.album header { display: flex; flex-wrap: wrap; align-items: center; gap: 0.75rem 1.5rem }
.album h1 { flex: 1; margin: 0; outline: none; font-size: 2rem; font-weight: 400; white-space: nowrap }
.unreadable { margin: 0; color: var(--coral) }

.album ul {
  display: grid;
  grid-template-columns: repeat(auto-fill, minmax(min(16rem, 42%), 1fr));
  gap: 1.75rem clamp(0.75rem, 2.5vw, 2rem);
  margin: 0;
  padding: 0;
  list-style: none;
}

.album li { margin: 0 }
.framed { display: grid; gap: 0.15rem; width: 100%; padding: 0; text-align: center; white-space: normal }
.framed cite { margin-top: 0.6rem; line-height: 1.25; text-wrap: balance }
.framed small { color: var(--dim); font-size: 0.85em }
.framed .friend { color: var(--coral) }

/* A picture has its room before it's painted, so that the album holds still. */
.hook { container-type: size; display: grid; place-items: end center; width: 100%; aspect-ratio: 1.45 }

.hook canvas {
  max-width: calc(100cqw - 20px);
  max-height: calc(100cqh - 20px);
  margin-bottom: 10px;
  box-shadow: 0 0 0 1px #8a7a58, 0 0 0 7px var(--silk), 0 0 0 10px #17130f, 0 10px 22px 8px rgb(0 0 0 / 0.4);
}

.framed:hover cite { color: var(--coral) }
.framed:focus-visible { outline: 2px solid var(--paper); outline-offset: 4px }

@media (max-width: 640px) {
  .album header { column-gap: 0.5rem }
  .album h1 { font-size: 1.4rem }
  .album .segmented { order: 1; flex: 1 1 100% }
  .album .segmented button { flex: 1 }
  .framed { font-size: 0.9rem }
}

/* In place of a painting that can't be shown */

.notice {
  flex: 1;
  display: grid;
  place-content: center;
  justify-items: center;
  gap: 1.25rem;
  padding: 1.5rem;
  color: var(--paper);
  text-align: center;
}

main > .notice { background: var(--floor) }
.notice :is(h1, h2) { margin: 0; font-size: 2rem; font-weight: 400 }
.notice p { max-width: 26rem; margin: 0; color: var(--dim) }

@keyframes appear {
  from { opacity: 0 }
}
