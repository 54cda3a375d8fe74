.fiber-chart { width: min(76rem, 100vw - 1rem); max-width: none }
.fiber-chart :global(:is(th, td)) { padding: 0.25rem 0.5rem }
.fiber-chart :global(:is(th, td):not(:first-child)) { text-align: center }
.fiber-chart :global(.own-fiber) { background: var(--chosen) }

.row { flex-wrap: nowrap }
.explanation { margin-block: 0.5rem }
.allowed { color: var(--good) }

.banned {
  display: inline-grid;
  place-content: center;
  width: 1.75rem;
  height: 1.75rem;
  border-radius: 50%;
  background: color-mix(in srgb, var(--bad) 16%, transparent);
  color: var(--bad);
  font-weight: 700;
}
