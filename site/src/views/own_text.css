h2, p { margin: 0 }
textarea { min-height: 7rem; max-height: 28vh }

.accepted {
  max-height: 20vh;
  margin-top: 0.4rem;
  padding: 0.75rem 1rem;
  overflow-y: auto;
  overflow-wrap: anywhere;
  border-radius: 8px;
  letter-spacing: 0.08em;
}
