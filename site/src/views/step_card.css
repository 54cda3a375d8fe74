form { max-width: none }

section { display: grid; gap: 0.6rem; margin: 0; padding: 0; border: 0 }
section p { margin: 0 }

h3 { display: flex; gap: 0.5rem; align-items: center; margin: 0; color: var(--primary-text) }

/* The hint keeps its room, so that Continue doesn't move just before it's pressed. */
.answered { visibility: hidden }

@media (max-width: 36rem) {
  .remains :global(label) { flex: 1; flex-direction: column; padding: 0.5rem 0 0.3rem; border-radius: var(--radius) }
}
