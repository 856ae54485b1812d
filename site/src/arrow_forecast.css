.arrow-forecast {
  /* Of the stage's height. From here down to the keys there's no pin, sun, moon or key's name. */
  --below-signs: 56%;

  /* It may be as wide as the window, so that a small stage doesn't wrap it. */
  --window-edge: calc(50% - 50vw);

  display: none; position: absolute; inset: var(--below-signs) var(--window-edge) auto; width: fit-content; margin: 0 auto; padding: 0 8px; border-radius: 1em; background: var(--cream); color: var(--ink); font-size: 0.8rem; font-weight: 700; line-height: 1.4; pointer-events: none; user-select: none;
}

/* A click focuses an arrow too, and only the browser knows whether the keyboard is in use. */
:global(main:has(.arrow:focus-visible)) .arrow-forecast { display: block }
