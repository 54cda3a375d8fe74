@import "stet/look";

@palette { color: #2c4a8a; gray: warm }

:root {
  --radius: 10px;
  --font-size: 16px;
  --font-heading: "Iowan Old Style", "Palatino Linotype", Palatino, Georgia, "Liberation Serif", serif;
  --paper: light-dark(#f6f1e7, #191a1f);
  --sheet: light-dark(#fffdf9, #23252c);
  --chosen: light-dark(#e5ecfa, #2c3a5a);
  --stitch: light-dark(#d5cab5, #474a55);
  --good: light-dark(#23693f, #7fd3a0);
  --bad: light-dark(#ac2f24, #f59c92);
}

html, body { background: var(--paper) }

h2, h3 { font-family: var(--font-heading) }
h2 { font-size: clamp(1.6rem, 4vw, 2.1rem); line-height: 1.15 }
h2:focus-visible { outline: none }
h3 { font-size: 1.2rem }

fieldset { min-width: 0; padding: 0; border: 0 }

.sheet {
  --gap: 1.25rem;
  padding: clamp(1rem, 3vw, 2rem);
  border: 1px solid var(--stitch);
  border-radius: 16px;
  background: var(--sheet);
}

.buttons { padding-top: 1.25rem; border-top: 2px dashed var(--stitch) }
.buttons .primary { min-height: 2.75rem; padding-inline: 1.25rem }

.eyebrow { color: var(--primary-text); font-size: 0.8rem; font-weight: 700; letter-spacing: 0.12em; text-transform: uppercase }

.directions { display: grid; gap: 0.4rem; margin: 0; padding-inline-start: 1.5rem; font-size: 1.05rem }
.directions ::marker { color: var(--primary-text); font-weight: 700 }
