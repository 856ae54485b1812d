@import "stet/look";

@palette { color: #f2a65a; gray: warm }

:root {
  --radius: 12px;
  --font-heading: "Iowan Old Style", "Palatino Linotype", Palatino, Georgia, "Liberation Serif", serif;
  --night: #160e18;
  --panel: #271a29;
  --edge: #4a3446;
  --cream: #fbf1e0;
  --dim: #c4afb4;
  --ink: #24141f;
  --fits: #74eba5;
  --clash: #ff6673;
  --sun: #ffc21f;
  --moon: #dbe7ff;
}

html, body { background: var(--night); color: var(--cream) }

/* Whatever belongs to a player takes its color from one of these. */
.by-clarinet { --player: #82cbff }
.by-horn { --player: #ffd466 }
.by-cello { --player: #cfaaff }
.by-miso { --player: #f7a256 }
.by-pepper { --player: #aeb8cc }

.stage { display: block; width: 100%; border-radius: 18px; user-select: none }

/* The stage is as large as the window allows. src/window_shape.stet lists the layouts, and what
   differs in each is further down. The sizes that are named here are measured by hand, so they have
   to follow the parts that they stand for. */
main {
  /* The wide stage's width to its height, as in src/stage/layout.stet. */
  --stage-ratio: 1200 / 540;

  /* The height that the page has to fit in. */
  --height: 100dvh;

  /* In the roomy layout, the height of all that's above and below the stage, gaps included. */
  --roomy-bars: 268px;

  /* The masthead's three buttons on a touch screen, and the space round them. */
  --masthead-buttons: 168px;

  /* A notice, and the gap above it. */
  --notice-height: 42px;

  --gutter: 20px;

  display: grid; grid-template-columns: minmax(0, 1fr); gap: 10px; margin: 0 auto; padding: 10px var(--gutter) 16px; background: none; color: inherit;
  max-width: clamp(800px, (var(--height) - var(--roomy-bars)) * var(--stage-ratio) + 2 * var(--gutter), 1560px);
}

/* The page would be scrolled to a notice that didn't fit, so one takes its room from the stage. */
main:has(.notices) { --height: calc(100dvh - var(--notice-height)) }
main.in-playback { padding-bottom: 4px }
.untouchable { pointer-events: none; user-select: none }

.masthead { display: flex; align-items: center; gap: 4px }
.masthead h1 { margin: 0 auto 0 0; font-size: 1.35rem; font-style: italic; font-weight: 400 }

.playable { position: relative; container-type: inline-size; touch-action: none }
.playable .pin, .playable .track, .playable .stop, .playable .way-out, .playable .sign { cursor: grab }
.playable:active, .playable:active * { cursor: grabbing }

.above-stage { display: grid; grid-template-columns: minmax(170px, 1fr) auto 1fr; align-items: center; gap: 16px; height: 58px; container-type: inline-size }
.coach { margin: 0; text-align: center; font-size: 1.05rem }

/* Here some of the coach's sentences take two lines, and that mustn't move the buttons. */
@media (max-width: 700px) {
  .coach { min-height: 2.6em; font-size: 0.95rem; line-height: 1.3 }
}

/* Messages take the title's place, clear of the masthead's buttons. A pile of them would reach
   further down, so only the newest shows. */
.toasts { --toasts-inset: 2px auto auto 4px; width: min(100vw - var(--masthead-buttons), 26rem) }
main:has(.toast) h1 { opacity: 0 }
.toast { gap: 4px; min-height: 36px; margin: 0; padding: 0 2px 0 10px; font-size: clamp(0.7rem, 3vw, 0.85rem); line-height: 1.15; animation: none }
.toast:not(:first-child) { display: none }
.toast button { width: 32px; height: 32px; min-width: 0; min-height: 0; margin: 0 }

/* In a piece they scroll away with the title, and so never come over the stage. The widget sets
   `position: fixed` in its style attribute, which only !important can override. */
main.in-piece { position: relative }
.in-piece .toasts { position: absolute !important; touch-action: none }

.notices { padding: 1px 10px; font-size: 0.8rem }
.notices button { height: 28px; min-height: 0; font-size: inherit }

dialog { border-color: var(--edge); background: var(--panel); color: var(--cream) }

.upright {
  gap: 8px; max-width: 480px; padding: 6px 8px 12px;

  .above-stage { grid-template-columns: 1fr auto; gap: 2px 8px; height: auto }
}

.sideways {
  /* The masthead and the readouts. They fill the window with the stage, and the rest is scrolled to. */
  --bars: 115px;

  gap: 6px; padding-top: 2px;

  .playable, > .stage { width: min(100%, (100dvh - var(--bars)) * var(--stage-ratio)); margin: 0 auto }
}

/* The readouts take the title's place, to make room for what's under the stage. The stage gets
   what's left, and messages go in the margin beside it. */
.compact {
  /* The narrowest margin that a message can be read in. */
  --least-margin: 63px;

  --readouts-height: 50px;
  --stage-width: min(100vw - 2 * var(--least-margin), (var(--height) - var(--bars)) * var(--stage-ratio));

  grid-template-columns: minmax(0, 1fr) auto; gap: 3px 8px; padding: 2px 8px 4px;

  /* The readouts, the coach and the arrows, gaps included. */
  &.in-piece { --bars: 132px }

  /* The readouts, the strip of chords and the buttons, gaps included. */
  &.in-playback { --bars: 164px }

  > * { grid-column: 1 / -1 }
  .masthead { grid-area: 1 / 2; align-self: start }
  h1 { position: absolute; width: 1px; height: 1px; overflow: hidden; clip-path: inset(50%) }
  .above-stage { grid-area: 1 / 1; grid-template-columns: 144px minmax(0, 1fr) minmax(96px, auto); gap: 6px; height: var(--readouts-height) }
  .playable, > .stage { width: var(--stage-width) }
  .toasts { --toasts-inset: calc(var(--readouts-height) + 6px) auto auto 2px; width: min((100vw - var(--stage-width)) / 2 - 4px, 12rem) }
  .toast { flex-direction: column; padding: 8px 2px 0; font-size: 0.75rem; text-align: center }
  .coach { min-height: 0; font-size: 0.85rem; line-height: 18px }
}

/* Once a browser has taken one finger for a scroll or a zoom, it tells the page of no others. So it
   gets none in a piece, on the screens where that fits without scrolling. Those are the compact
   ones, and the roomy and the upright ones that are tall enough. */
html:has(.in-piece.compact):not(:has(dialog)) { touch-action: none }

@media (min-width: 701px) and (min-height: 640px), (max-aspect-ratio: 1 / 2) and (min-height: 720px) {
  html:has(.in-piece):not(:has(dialog)) { touch-action: none }
}

/* These are !important because `*` would lose to every rule that sets an animation. */
@media (prefers-reduced-motion: reduce) {
  *, ::before, ::after { animation: none !important; transition: none !important }
}
