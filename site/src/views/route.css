section { padding-inline: clamp(1rem, 3vw, 2rem) }
h3 { margin: 0 0 0.6rem }
ol, ul { margin: 0; padding: 0; list-style: none }
li { margin: 0 }
small { display: block }

.route { margin-top: 1.75rem }
.time { margin: -0.3rem 0 0.8rem }
.route li { position: relative; padding: 0 0 0.7rem 2.25rem; counter-increment: step; line-height: 1.5rem }

.route li::before {
  content: counter(step);
  position: absolute;
  left: 0;
  width: 1.5rem;
  border-radius: 50%;
  box-shadow: inset 0 0 0 1.5px var(--stitch);
  font-size: 0.75rem;
  text-align: center;
}

/* A line of stitches runs from each step to the next. */
.route li:not(:last-child)::after {
  content: "";
  position: absolute;
  inset: 1.5rem auto 0 calc(0.75rem - 1px);
  border-left: 2px dashed var(--stitch);
}

.route .done::before { background: var(--stitch) }
.route [aria-current] { font-weight: 700 }
.route li[aria-current]::before { background: var(--primary); box-shadow: none; color: var(--primary-foreground) }

.held-back li { display: flex; gap: 0.6rem; padding-block: 0.2rem; color: var(--bad) }
.held-back li :global(svg) { flex: none; margin-top: 0.2rem }
.held-back span { color: var(--foreground) }

@media print {
  section { display: none }
}
