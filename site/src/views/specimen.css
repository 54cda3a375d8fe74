figure { margin: 0 }
svg { display: block; width: 100%; max-width: 30rem; margin-inline: auto; overflow: visible }

.cloth {
  stroke: light-dark(#3b3530, #8d8a86);
  stroke-width: 2;
  stroke-linejoin: round;
  filter: drop-shadow(0 6px 6px #0002);
  transition: fill 0.4s;
}

.seams { fill: none; stroke: #0007; stroke-width: 1.3; stroke-linejoin: round }
.thread { stroke: #7773; stroke-width: 1.6 }
.leader { fill: none; stroke: light-dark(#6d645a, #7d7973); stroke-width: 1.3; stroke-dasharray: 4 4 }

.lens {
  stroke: light-dark(#3b3530, #a9a49c);
  stroke-width: 6;
  filter: drop-shadow(0 8px 8px #0003);
  transition: fill 0.4s;
}

.stain { fill-opacity: 0.88; transition: opacity 1s }
.blob { fill: currentColor; fill-opacity: 0.85; stroke: currentColor; transition: scale 1s, fill-opacity 1s }
.blob[data-status^="unsure"] { fill-opacity: 0.45; stroke-width: 2; stroke-dasharray: 4 3 }
.blob[data-status="looks_gone"] { fill-opacity: 0.12; stroke-width: 2; stroke-dasharray: 4 3 }

/* It has a pale fill and a dark edge, so that it shows on any cloth. */
.unknown-mark path { fill: #ece8e0; fill-opacity: 0.8; stroke: #3b3530; stroke-width: 2; stroke-dasharray: 4 3 }
.unknown-mark text { fill: #3b3530; font-size: 32px; font-weight: 700; text-anchor: middle }
.unknown-key { box-sizing: border-box; border: 1.5px dashed }

figcaption { color: var(--foreground); text-align: center }

.parts { display: flex; flex-wrap: wrap; gap: 0.4rem; justify-content: center; margin: 0; padding: 0 }
.parts li { display: block; margin: 0; padding: 0.25rem 0.7rem; border-radius: 1rem; background: var(--sheet) }
.parts li[data-status="gone"] { color: var(--good) }
.parts li[data-status="gone"] b { text-decoration: line-through }
.parts i { display: inline-block; width: 0.7rem; height: 0.7rem; margin-inline-end: 0.4rem; border-radius: 50% }

.care-label {
  width: fit-content;
  min-width: 13rem;
  max-width: 90%;
  margin: 1.25rem auto 0;
  padding: 1rem 1.5rem;
  outline: 1.5px dashed #b3a993;
  outline-offset: -7px;
  background: #fff;
  box-shadow: 0 2px 6px #0002;
  color: #2d2a26;
  font-size: 0.75rem;
  letter-spacing: 0.1em;
  list-style: none;
  text-align: center;
  text-transform: uppercase;
  rotate: -1.5deg;
}

@media (prefers-reduced-motion: reduce) {
  .blob { transition: none }
}
