.signpost {
  z-index: 1;
  place-self: center;
  display: grid;
  gap: 1rem;
  justify-items: center;
  width: min(31rem, 100% - 1.5rem);
  margin-block: 6.5rem 2rem;
  padding: clamp(1rem, 3cqw, 1.75rem);
  border-radius: 14px;
  text-align: center;
  background: light-dark(#fffbf2, #241e18);
  box-shadow: 0 12px 40px #0008;
}

h2, p { margin: 0 }
.primary { min-height: 2.75rem; padding-inline: 1.75rem; font-size: 1rem }
.sample { display: grid; gap: 6px; width: 100%; padding: 0.75rem 1rem; border-radius: 10px }
.kicker { margin-bottom: -0.8rem; font-weight: 600; color: var(--primary-text) }
