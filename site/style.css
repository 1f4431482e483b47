@import "stet/look";

@palette { color: #a8481f; gray: warm }

:root {
  --background: light-dark(#faf5ea, #1b1713);
  --secondary: light-dark(#f3ead8, #332a22);
  --font-size: 16px;
  --font-heading: "Iowan Old Style", Palatino, Georgia, "Liberation Serif", serif;
}

h2, h3 { font-family: var(--font-heading) }
h2 { font-size: 1.5rem }
h3 { font-size: 1.2rem }
h3 small { font: 0.8rem var(--font-sans); color: var(--muted-foreground); letter-spacing: 0 }

/* Each direction has one color, wherever it's charted. */
.forward { --direction: light-dark(#2b6a8f, #74b6dd) }
.mirrored { --direction: light-dark(#b34d1e, #f09a68) }
.inverted { --direction: light-dark(#7a4a9e, #c7a0e8) }

/* Stone is the same by day and by night, so what's on it has fixed colors. */
.stone {
  color: #43321f;
  background: url(/grain.svg), #ecdfc3;
}

.stone .found { color: #14693f }
.stone .missed { color: #b3261a }
.stone .mistaken { color: #7d7468 }

/* A card that stands in the field. */
.placard {
  z-index: 1;
  place-self: center;
  display: grid;
  gap: 1rem;
  justify-items: center;
  width: min(31rem, 100% - 1.5rem);
  padding: clamp(1rem, 3cqw, 1.75rem);
  border-radius: 14px;
  text-align: center;
  background: light-dark(#fffbf2, #241e18);
  box-shadow: 0 12px 40px #0008;
}

.placard .kicker { margin-bottom: -0.8rem; font-weight: 600; color: var(--primary-text) }
