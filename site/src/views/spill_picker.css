.tiles { display: grid; grid-template-columns: repeat(6, minmax(0, 1fr)); gap: 0.5rem }

button {
  display: flex;
  flex-direction: column;
  gap: 0.25rem;
  align-items: center;
  justify-content: start;
  padding: 0.6rem 0.2rem;
  border: 1px solid var(--stitch);
  border-radius: 12px;
  font-size: 0.85rem;
  line-height: 1.2;
  text-align: center;
  white-space: normal;
}

button:hover { border-color: var(--primary-text) }

button[aria-pressed="true"] {
  border-color: var(--primary-text);
  background: var(--chosen);
  box-shadow: inset 0 0 0 1px var(--primary-text);
}

svg { width: 3.4rem; height: 3.4rem; border-radius: 50%; background: light-dark(transparent, #ece5d6) }

.search { display: grid; gap: 0.4rem }

@media (max-width: 36rem) {
  .tiles { grid-template-columns: repeat(4, minmax(0, 1fr)) }
}
