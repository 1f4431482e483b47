.glyph {
  display: block;
  width: 100%;
  height: 100%;
  fill: none;
  stroke: currentColor;
  stroke-width: 1.25;
  stroke-linecap: round;
  stroke-linejoin: round;
}

/* The lower lip of a groove catches the light. */
:global(.stone) .glyph { filter: drop-shadow(0 1.5px 0 #fffaf0) }

.divider { opacity: 0.45 }

/* A faint dot would be lost in the grain, most of all on a finished line, which is dimmed. */
:global(.stone) .divider { opacity: 1; stroke-width: 2 }

.inscription { display: flex }
.inscription.returning { flex-direction: row-reverse }
.inscription > span { flex: 1; min-width: 0 }
.inscription .missed { border-radius: 0.4rem; box-shadow: 0 0 0 2px currentColor }

/* Forced colors paint no shadows. */
@media (forced-colors: active) { .inscription .missed { outline: 2px solid } }
