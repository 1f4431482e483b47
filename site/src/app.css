main { max-width: 75rem; margin-inline: auto; padding: clamp(0.5rem, 2vw, 1.5rem); outline: none }

header {
  display: flex;
  flex-wrap: wrap;
  gap: 0.5rem 1rem;
  align-items: center;
  justify-content: space-between;
  margin-bottom: clamp(0.6rem, 2vw, 1.25rem);
}

h1 { width: clamp(9rem, 26vw, 16rem); margin: 0 }

/* The title's second line has 8 signs to the first's 11. */
.return { display: block; width: calc(100% * 8 / 11); margin-left: auto; color: var(--primary-text) }

.screens { margin: 0 0 0 auto }
.alert { margin: 0 0 1rem }
main :global([role="tabpanel"]) { padding: 0 }
