.question { margin-block: 1.5rem }
h2, p { margin: 0 }
.choices { display: grid; gap: 0.5rem; width: 100% }

.choice { width: 100%; height: auto; min-height: 2.75rem; font-size: 1rem; white-space: normal; overflow-wrap: anywhere }
.choices .choice { font-weight: 600; letter-spacing: 0.06em }
