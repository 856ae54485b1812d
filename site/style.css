@import "stet/look";

@palette { color: #f2a65a; gray: warm }

:root {
  --radius: 12px;
  --font-heading: "Iowan Old Style", "Palatino Linotype", Palatino, Georgia, "Liberation Serif", serif;
  --night: #160e18;
  --panel: #271a29;
  --edge: #4a3446;
  --cream: #fbf1e0;
  --dim: #c4afb4;
  --ink: #24141f;
  --fits: #74eba5;
  --clash: #ff6673;
  --sun: #ffc21f;
  --moon: #dbe7ff;
}

html, body { background: var(--night); color: var(--cream) }

/* Whatever belongs to a player takes its color from one of these. */
.by-clarinet { --player: #82cbff }
.by-horn { --player: #ffd466 }
.by-cello { --player: #cfaaff }
.by-miso { --player: #f7a256 }
.by-pepper { --player: #aeb8cc }

.stage { display: block; width: 100%; border-radius: 18px; user-select: none }

/* The stage is 1200 by 540, and gets whatever height the bars around it leave. The page would be
   scrolled to a notice that didn't fit, so one takes its room from the stage too. */
main { --height: 100dvh; display: grid; grid-template-columns: minmax(0, 1fr); gap: 10px; max-width: clamp(800px, (var(--height) - 268px) * 1200 / 540 + 40px, 1560px); margin: 0 auto; padding: 10px 20px 16px; background: none; color: inherit }
main:has(.notices) { --height: calc(100dvh - 42px) }
main.in-piece { position: relative }
main.in-playback { padding-bottom: 4px }
.untouchable { pointer-events: none; user-select: none }

.masthead { display: flex; align-items: center; gap: 4px }
.masthead h1 { margin: 0 auto 0 0; font-size: 1.35rem; font-style: italic; font-weight: 400 }

.playable { position: relative; container-type: inline-size; touch-action: none }
.playable .pin, .playable .track, .playable .stop, .playable .way-out, .playable .sign { cursor: grab }
.playable:active, .playable:active * { cursor: grabbing }

.above-stage { display: grid; grid-template-columns: minmax(170px, 1fr) auto 1fr; align-items: center; gap: 16px; height: 58px; container-type: inline-size }
.coach { margin: 0; text-align: center; font-size: 1.05rem }

/* Here some of the coach's sentences take two lines, and that mustn't move the buttons. */
@media (max-width: 700px) {
  .coach { min-height: 2.6em; font-size: 0.95rem; line-height: 1.3 }
}

/* Messages take the title's place, clear of the masthead's buttons, and in a piece they scroll away
   with it. A pile of them would reach further down, so only the newest shows. */
.toasts { --toasts-inset: 2px auto auto 4px; width: min(100vw - 168px, 26rem) }
main:has(.toast) h1 { opacity: 0 }
.in-piece .toasts { position: absolute !important; touch-action: none }
.toast { gap: 4px; min-height: 36px; margin: 0; padding: 0 2px 0 10px; font-size: clamp(0.7rem, 3vw, 0.85rem); line-height: 1.15; animation: none }
.toast:not(:first-child) { display: none }
.toast button { width: 32px; height: 32px; min-width: 0; min-height: 0; margin: 0 }

.notices { padding: 1px 10px; font-size: 0.8rem }
.notices button { height: 28px; min-height: 0; font-size: inherit }

dialog { border-color: var(--edge); background: var(--panel); color: var(--cream) }

.upright {
  gap: 8px; max-width: 480px; padding: 6px 8px 12px;

  .above-stage { grid-template-columns: 1fr auto; gap: 2px 8px; height: auto }
}

/* A phone on its side has room for little but the stage. */
.sideways {
  gap: 6px; padding-top: 2px;

  .playable, > .stage { width: min(100%, (100dvh - 115px) * 1200 / 540); margin: 0 auto }
}

/* In a piece or a playback, the readouts take the title's place there, to make room for what's
   under the stage. The stage gets what's left, and messages go in the margin beside it. */
.compact {
  --stage-width: min(100vw - 126px, (var(--height) - var(--bars)) * 1200 / 540); grid-template-columns: minmax(0, 1fr) auto; gap: 3px 8px; padding: 2px 8px 4px;

  &.in-piece { --bars: 132px }
  &.in-playback { --bars: 164px }
  > * { grid-column: 1 / -1 }
  .masthead { grid-area: 1 / 2; align-self: start }
  h1 { position: absolute; width: 1px; height: 1px; overflow: hidden; clip-path: inset(50%) }
  .above-stage { grid-area: 1 / 1; grid-template-columns: 144px minmax(0, 1fr) minmax(96px, auto); gap: 6px; height: 50px }
  .playable, > .stage { width: var(--stage-width) }
  .toasts { --toasts-inset: 56px auto auto 2px; width: min((100vw - var(--stage-width)) / 2 - 4px, 12rem) }
  .toast { flex-direction: column; padding: 8px 2px 0; font-size: 0.75rem; text-align: center }
  .coach { min-height: 0; font-size: 0.85rem; line-height: 18px }
}

/* Once a browser has taken one finger for a scroll or a zoom, it tells the page of no others. So it
   gets none in a piece, on the screens where that fits without scrolling. */
html:has(.in-piece.compact):not(:has(dialog)) { touch-action: none }

@media (min-width: 701px) and (min-height: 640px), (max-aspect-ratio: 1 / 2) and (min-height: 720px) {
  html:has(.in-piece):not(:has(dialog)) { touch-action: none }
}

@media (prefers-reduced-motion: reduce) {
  *, ::before, ::after { animation: none !important; transition: none !important }
}
