.fetch { padding: 1rem; border-radius: var(--radius); background: var(--chosen) }
.fetch p { margin: 0 0 0.6rem }

/* The note is drawn as a cleaner's ticket, with a punched hole. */
.note {
  padding: 1.25rem clamp(1rem, 3vw, 1.75rem);
  border-radius: 4px 2.5rem 4px 4px;
  background: radial-gradient(circle at right 2rem top 2rem, var(--sheet) 7px, #c9b074 8px 11px, #f8ecc6 12px);
  box-shadow: 0 2px 8px #0002;
  color: #33291a;
}

h3 { margin: 0 0 0.75rem; font-size: 1.4rem }

dl { display: block; margin: 0 }
dl div { display: grid; gap: 0.15rem 1rem; align-items: baseline; padding-block: 0.45rem; border-top: 1px solid #33291a26 }
dt { color: #6a5730; font-size: 0.75rem; font-weight: 700; letter-spacing: 0.06em; text-transform: uppercase }
dd { margin: 0 }
dd::first-letter { text-transform: uppercase }
dl div:last-child dd { font-weight: 700 }

@media (min-width: 36rem) {
  dl div { grid-template-columns: 8rem minmax(0, 1fr) }
  dd { grid-column: 2 }
}

@media print {
  section:has(.note) > :not(.note), .buttons { display: none }
}
