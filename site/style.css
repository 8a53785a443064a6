@import "stet/look";

@palette { color: #c7382a }

:root {
  --paper: #f8f5ed;
  --ink: #14161b;
  --faded-ink: #5d5953;
  --vermilion: #c7382a;
  --floor: #2b2926;
  --font-sans: "Iowan Old Style", "Palatino Linotype", Palatino, Georgia, "Liberation Serif", serif;
  --font-heading: var(--font-sans);
  --font-size: 17px;
  --radius: 3px;
}

main {
  position: fixed;
  inset: 0;
  overflow: hidden;
  background: var(--paper);
  color: var(--ink);
  -webkit-user-select: none;
  user-select: none;
}

.stage {
  position: absolute;
  width: 100%;
  height: 100%;
  cursor: crosshair;
  outline: none;
  touch-action: none;
  -webkit-tap-highlight-color: transparent;
}
