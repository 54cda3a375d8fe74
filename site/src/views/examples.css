section { display: grid; gap: 0.5rem; max-width: 22rem; margin: 2rem auto 0 }
h3 { margin: 0; text-align: center }

button { justify-content: start; min-height: 2.9rem; border: 1px solid var(--stitch); background: var(--sheet) }
button:hover { border-color: var(--primary-text) }

svg { flex: none; width: 1.75rem; height: 1.75rem }
