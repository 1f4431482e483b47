.signpost { margin-block: 6.5rem 2rem }
h2, p { margin: 0 }
.primary { min-height: 2.75rem; padding-inline: 1.75rem; font-size: 1rem }
.sample { display: grid; gap: 6px; width: 100%; padding: 0.75rem 1rem; border-radius: 10px }

.practice { display: block }
.practice label { display: flex; gap: 0.75rem; align-items: center; justify-content: center }
.practice input { width: 8rem }
.practice strong { display: block; margin-top: 0.5rem; color: var(--primary-text) }
.practice .muted { font-size: 0.875rem }
