h3 { margin: 0 0 0.4rem }
ul { display: grid; gap: 0.35rem; margin: 0; padding: 0 }

.bar { display: grid; grid-template-columns: 5.8rem 1fr 4rem; gap: 0.4rem; align-items: center; font-size: 0.9rem }
.bar svg { width: 100%; height: 0.85rem; border-radius: 4px; fill: var(--direction); background: #8a6d4522 }
.figure { text-align: right; font-weight: 600; font-variant-numeric: tabular-nums; white-space: nowrap }

.mark { display: block; font-size: 0.75rem; font-weight: 400; line-height: 1.2; color: var(--muted-foreground) }

/* The mark is wider than a figure, so it reaches back under the bar. */
.unconfirmed { align-items: baseline }
.unconfirmed .figure { display: grid; justify-content: end }
.unconfirmed svg { fill-opacity: 0.3 }
