@import "stet/look";

@palette { color: #b8402e; gray: warm }

/* Each file of views has a style sheet of its own beside it. These are the things that they share. */
:root {
  --font-heading: "Iowan Old Style", "Palatino Linotype", Palatino, Georgia, serif;
  --wheel: #22262c;
  --felt: #2f9256;
  --rubber: #d8402c;
}

html, body { background: light-dark(#f6efe2, #1e1a17) }
