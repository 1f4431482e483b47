.question { margin-block: 1.5rem; scroll-margin-block: 0.5rem }
h2, p { margin: 0; outline: none }
.choices { display: grid; gap: 0.5rem; width: 100% }

.choice { display: grid; grid-template-columns: 1.5rem 1fr 1.5rem; width: 100%; height: auto; min-height: 2.75rem; font-size: 1rem; white-space: normal; overflow-wrap: anywhere }
.choices .choice { font-weight: 600; letter-spacing: 0.06em }
