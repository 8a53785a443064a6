@import "stet/look";

@palette { color: #c7382a }

:root {
  --paper: #f8f5ed;
  --ink: #14161b;
  --faded-ink: #5d5953;
  --vermilion: #c7382a;
  --floor: #2b2926;
  --font-sans: "Iowan Old Style", "Palatino Linotype", Palatino, Georgia, "Liberation Serif", serif;
  --font-heading: var(--font-sans);
  --font-size: 17px;
  --radius: 3px;
}

main {
  position: fixed;
  inset: 0;
  overflow: hidden;
  background: var(--paper);
  color: var(--ink);
  -webkit-user-select: none;
  user-select: none;
}

.stage {
  position: absolute;
  width: 100%;
  height: 100%;
  cursor: crosshair;
  outline: none;
  touch-action: none;
  -webkit-tap-highlight-color: transparent;
}

/* Over the game */

.hud {
  position: absolute;
  inset: 0 0 auto;
  display: flex;
  justify-content: space-between;
  align-items: baseline;
  padding: 1rem clamp(1rem, 3vw, 2rem) 2.5rem;
  background: linear-gradient(rgb(248 245 237 / 0.92) 45%, transparent);
  white-space: nowrap;
  pointer-events: none;
}

.hud p { margin: 0 }
.count b { font-size: 2.5rem; font-weight: 400; line-height: 1 }
.verdict { position: absolute; font-style: italic; animation: appear 0.25s }
.verdict b { color: var(--vermilion) }

.subjects {
  display: flex;
  gap: clamp(0.5rem, 2vw, 1.5rem);
  margin: 0;
  padding: 0;
  color: var(--faded-ink);
  font-size: clamp(0.8rem, 2.5vw, 1.05rem);
  list-style: none;
}

.subjects li { margin: 0 }

.subjects [aria-current="true"] {
  border-bottom: 2px solid var(--vermilion);
  color: var(--ink);
}

.hint {
  position: absolute;
  inset: auto 3.5rem 1.2rem;
  width: fit-content;
  margin: 0 auto;
  padding: 0.5rem 1.2rem;
  border-radius: var(--radius);
  background: var(--ink);
  color: var(--paper);
  text-align: center;
  pointer-events: none;
}

.hint:empty { display: none }

@keyframes appear {
  from { opacity: 0 }
}
