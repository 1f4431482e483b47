@property --stride { syntax: "<angle>"; inherits: true; initial-value: 0deg }

.field { container-type: inline-size; display: grid; grid-template-columns: 100% }
.field > :global(*) { grid-area: 1 / 1 }

.slab {
  --margin: clamp(16px, 4.5cqw, 40px);
  --cell: calc((100cqw - 2 * var(--margin)) / var(--longest));
  --row: clamp(46px, 8.4cqw, 72px);
  --team: calc(var(--row) * 1.9);
  display: flex;
  flex-direction: column;
  overflow: clip;
  border-radius: 22px 16px 10px 10px;
  box-shadow: 0 14px 30px -14px #2a1608aa, 0 0 0 1px #5a402433;
  user-select: none;
  touch-action: manipulation;
}

.frieze {
  height: 20px;
  margin: calc(var(--margin) / 2 + 4px) var(--margin) 12px;
  background: url(/meander.svg) 0 0 / 20px 20px round;
}

.lines, .line { position: relative }
.line { height: var(--row); border-top: 1px solid #6b4f2a22 }
.line.open { background: #fffaf088; scroll-margin-block: calc(var(--row) + 8px) }
.lines:has(.open) .line:not(.open) .signs { opacity: 0.55 }

.start { position: absolute; inset: 0 auto 0 0; width: var(--margin); display: grid; place-content: center; opacity: 0.35 }
.returning .start { inset: 0 0 0 auto; scale: -1 1 }
.open .start { opacity: 1; color: #a8481f }

.signs { display: flex; height: 100%; margin-inline: var(--margin) }
.returning .signs { justify-content: flex-end }

.signs { transition: scale 700ms ease-in-out }
.straightened .signs.mirrored { scale: -1 1 }
.straightened .signs.inverted { scale: -1 -1 }
.straightened .start { visibility: hidden }

/* Signs spread out to fill their line, so that it ends where the next one starts. */
.sign { position: relative; flex: 1; min-width: 0; max-width: calc(var(--cell) * 1.5); margin-block: 4px; padding: 0; border-radius: 8px; opacity: 1 }
.sign :global(svg) { max-width: var(--cell); margin-inline: auto }
.line:last-of-type .sign { max-width: calc(var(--cell) * 1.15) }
@media (hover: hover) { .sign:enabled:hover { background: #6b4f2a22 } }

/* The ring goes outside the letter's cell, so that nothing moves when it appears. */
.sign.missed { box-sizing: content-box; margin: 2px -2px; border: 2px solid }
.sign.found { background: #14693f26 }
.sign.found :global(svg) { scale: -1 1; transition: scale 450ms cubic-bezier(0.3, 0, 0.3, 1.5) }
.sign.mistaken { animation: shudder 250ms }
.sign.mistaken::after { content: "×"; position: absolute; inset: auto 0 -5px; line-height: 1; font-weight: 700; text-align: center; color: #b3261a }

/* Forced colors give every button a border, and take away the colors that mark a find. */
@media (forced-colors: active) {
  .sign:not(.missed) { border: none }
  .sign:is(.missed, .found, .mistaken) { color: CanvasText; border-color: CanvasText }
  .sign.found::after { content: ""; position: absolute; inset: auto 2px -2px; border-top: 4px solid }
}

.soil {
  background:
    url(/grain.svg),
    linear-gradient(#3d2717, #6d4a2d 30%, #5c3c24 65%, #3d2717) 0 0 / 100% calc(var(--row) / 2);
}

/* The soil takes any click that lands on it, such as the second of a double click on the ox. */
.line .soil { position: absolute; inset: -1px 0 -0.5px }
.headland { flex: 1 0 calc(var(--row) + 8px); display: grid; place-items: center end; padding-inline: var(--margin) }

/* The switch keeps to the side where the ox doesn't stop. */
.headland.returning { justify-items: start }
.straighten { color: #f8efdc; font-weight: 600 }
.open .soil { clip-path: inset(0 0 0 100%); animation: uncover var(--crossing) linear }
.open.returning .soil { clip-path: inset(0 100% 0 0) }

.team {
  --from: 4px;
  --to: calc(100cqw - var(--team) - 4px);
  position: absolute;
  top: calc(var(--line) * var(--row));
  left: 0;
  width: var(--team);
  height: var(--row);
  padding: 0;
  opacity: 1;
  translate: var(--from) 0;
}

.team.returning { --from: calc(100cqw - var(--team) - 4px); --to: 4px }
.ox { display: block; height: 100% }
.team.returning .ox { scale: -1 1 }

/* An animation starts again only if its name changes, so each direction has its own. */
.team.plowing { translate: var(--to) var(--row); animation: plow-out var(--crossing) linear }
.team.plowing.returning { animation-name: plow-back }

.prompt {
  position: absolute;
  top: 50%;
  right: calc(100% + 6px);
  translate: 0 -50%;
  padding: 0.4rem 1rem;
  border-radius: 2rem;
  white-space: nowrap;
  font-weight: 600;
  color: #43321f;
  background: #f8efdc;
}

.returning .prompt { right: auto; left: calc(100% + 6px) }
.team:hover .prompt { background: #ffd98a }

@keyframes uncover { from { clip-path: inset(0) } }
@keyframes shudder { 25% { translate: -3px 0 } 75% { translate: 3px 0 } }

@keyframes plow-out {
  from { translate: var(--from) 0 }
  20%, 60% { --stride: 25deg }
  40%, 80% { --stride: -25deg }
  85% { translate: var(--to) 0 }
}

@keyframes plow-back {
  from { translate: var(--from) 0 }
  20%, 60% { --stride: 25deg }
  40%, 80% { --stride: -25deg }
  85% { translate: var(--to) 0 }
}

@media (prefers-reduced-motion: reduce) {
  .slab :global(*) { animation: none !important; transition: none !important }
}
