fieldset { display: block }
legend { margin: 0; padding: 0; font-weight: 600 }
small { display: block }

.chips { display: flex; flex-wrap: wrap; gap: 0.5rem; margin-top: 0.5rem }

label {
  display: inline-flex;
  gap: 0.45rem;
  align-items: center;
  min-height: 2.5rem;
  padding: 0.25rem 0.85rem 0.25rem 0.7rem;
  border: 1px solid var(--stitch);
  border-radius: 2rem;
  font-size: 0.93rem;
  font-weight: 400;
  cursor: pointer;
}

label:hover { border-color: var(--primary-text) }
label:has(:checked) { border-color: var(--primary-text); background: var(--chosen) }

input { margin: 0 }

@media (max-width: 36rem) {
  .chips { gap: 0.3rem }
  label { gap: 0.3rem; padding-inline: 0.4rem 0.5rem; font-size: 0.85rem }
  input { width: 0.85rem; height: 0.85rem }
}
