@import "stet/look";

@palette { color: #b8402e; gray: warm }

/* Each file of views has a style sheet of its own beside it. These are the things that they share. */
:root {
  --font-heading: "Iowan Old Style", "Palatino Linotype", Palatino, Georgia, serif;
  --wheel: #22262c;
  --felt: #2f9256;
  --rubber: #d8402c;
}

html, body { background: light-dark(#f6efe2, #1e1a17) }

/* The box of parts, in the game and in the editor. */
.box { border-radius: 0.25rem; background: #d9ae6e; box-shadow: inset 0 -3px #b98c4c; color: #3d2a10 }

.stamp {
  place-self: center;
  writing-mode: vertical-rl;
  rotate: 180deg;
  font-weight: 800;
  letter-spacing: 0.2em;
  text-transform: uppercase;
}
