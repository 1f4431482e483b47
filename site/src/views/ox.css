svg {
  display: block;
  width: 100%;
  height: 100%;
  fill: #f8efdc;
  stroke-linecap: round;
  stroke-linejoin: round;
  filter: drop-shadow(0 1px 1.5px #000a);
}

.far { fill: #cdbb9b }
.patch { fill: #c9764a }
.dark { fill: #2a1c12 }
.share { fill: #b9c2c4 }
.wood { fill: none; stroke: #d9a55b; stroke-width: 3 }
.horn { fill: none; stroke: #ecd08f; stroke-width: 3 }
.tail { fill: none; stroke: #f8efdc; stroke-width: 2 }

/* Whoever draws the ox can animate --stride to make it walk. */
.leg { transform-box: fill-box; transform-origin: top; rotate: var(--stride, 0deg) }
.leg.late { rotate: calc(-1 * var(--stride, 0deg)) }
