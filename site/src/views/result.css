h2, p { margin: 0 }
.onward { display: grid; gap: 0.5rem; text-align: center }
.onward .primary { min-height: 2.75rem; font-size: 1rem }
.onward .link { justify-self: center }
