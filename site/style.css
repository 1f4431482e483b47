@import "stet/look";

@palette { color: #a8481f; gray: warm }

:root {
  --background: light-dark(#faf5ea, #1b1713);
  --secondary: light-dark(#f3ead8, #332a22);
  --font-size: 16px;
  --font-heading: "Iowan Old Style", Palatino, Georgia, "Liberation Serif", serif;
}

h2, h3 { font-family: var(--font-heading) }
h2 { font-size: 1.5rem }
h3 { font-size: 1.2rem }
h3 small { font: 0.8rem var(--font-sans); color: var(--muted-foreground); letter-spacing: 0 }

/* Each direction has one color, wherever it's charted. */
.forward { --direction: light-dark(#2b6a8f, #74b6dd) }
.mirrored { --direction: light-dark(#b34d1e, #f09a68) }
.inverted { --direction: light-dark(#7a4a9e, #c7a0e8) }

/* Stone is the same by day and by night, so what's on it has fixed colors. */
.stone {
  color: #43321f;
  background: url(/grain.svg), #ecdfc3;
}

.stone .found { color: #14693f }
.stone .missed { color: #b3261a }
.stone .mistaken { color: #7d7468 }
