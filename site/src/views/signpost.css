.signpost { margin-block: 6.5rem 2rem }
h2, p { margin: 0 }
.primary { min-height: 2.75rem; padding-inline: 1.75rem; font-size: 1rem }
.sample { display: grid; gap: 6px; width: 100%; padding: 0.75rem 1rem; border-radius: 10px }
