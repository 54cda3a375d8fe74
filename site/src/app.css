.page { max-width: 74rem; margin-inline: auto; padding: clamp(0.75rem, 3vw, 1.75rem) }

header {
  display: flex;
  flex-wrap: wrap;
  gap: 0.75rem 2rem;
  align-items: center;
  justify-content: space-between;
  margin-bottom: 1.5rem;
}

header button { border: 1px solid var(--stitch); background: var(--sheet) }

h1 { font-size: clamp(2rem, 5vw, 2.8rem); line-height: 1.2 }

h1 span {
  display: inline-block;
  padding: 0 0.3em;
  border-radius: 55% 40% 50% 35% / 50% 60% 40% 55%;
  background: #8c1d45;
  color: #fff8f0;
  rotate: -3deg;
}

main { display: grid; grid-template-columns: minmax(0, 1fr); gap: 1.5rem; align-items: start }

.work { --gap: 1.25rem }

footer { margin-top: 2rem; color: var(--muted-foreground); font-size: 0.85rem; text-align: center }

@media screen and (min-width: 56rem) {
  main { grid-template-columns: minmax(0, 3fr) minmax(0, 2fr) }
  aside { position: sticky; top: 1rem }
}

/* On a phone, a small drawing sits above the step, so that the stain is seen to fade. */
@media screen and (width < 56rem) {
  .advising header p { display: none }
  .advising main { gap: 0.75rem }
  .advising aside { display: contents }

  .advising :global(figure) {
    display: grid;
    grid-template-columns: minmax(0, 13rem) minmax(10rem, 1fr);
    align-items: center;
    order: -1;
  }

  .advising :global(.parts) { font-size: 0.8rem }
}

@media print {
  header, aside, footer { display: none }
}
