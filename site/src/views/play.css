.play { display: grid; grid-template-columns: minmax(0, 1fr) 18.5rem; gap: 1.25rem 2rem; align-items: start }
@media (max-width: 62rem) { .play { grid-template-columns: minmax(0, 1fr) } }

aside { display: grid; gap: 1.1rem }
header { display: flex; gap: 1rem; align-items: start; justify-content: space-between }
h2, p { margin: 0 }
.bearing { color: var(--direction); font-weight: 600 }
details { font-size: 0.875rem }
