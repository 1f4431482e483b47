.report { display: grid; grid-template-columns: minmax(0, 1fr) 24rem; gap: 1rem }
.report > * { grid-column: 1 / -1 }
@media (min-width: 56rem) { .report > .beside { grid-column: auto } }
@media (max-width: 55.99rem) { .report { grid-template-columns: minmax(0, 1fr) } }

h2, p { margin: 0 }

.panel {
  --panel: light-dark(#fffcf5, #241e18);
  display: grid;
  grid-template-columns: minmax(0, 1fr);
  gap: 1.25rem;
  padding: clamp(0.9rem, 2vw, 1.4rem);
  border: 1px solid #8a6d4533;
  border-radius: 14px;
  background: var(--panel);
}

.fallow { justify-items: center; padding-block: 4rem; text-align: center }
.fallow .stone { width: min(26rem, 100%); padding: 1rem; border-radius: 10px }
