.chord-name { display: grid; justify-items: center; align-content: center; min-width: 0; text-align: center }
.chord-name strong { font: 700 2rem / 1.1 var(--font-heading); white-space: nowrap }
.chord-name span { color: var(--dim); font-size: 0.9rem; line-height: 1.2 }
.chord-name.clashing strong { color: var(--clash) }

.trail { display: flex; flex-wrap: wrap; gap: 2px; max-width: 310px }
.trail svg { width: 20px; height: 20px; fill: var(--edge); rotate: 80deg; transition: fill 0.3s }
.trail svg:nth-child(even) { translate: 0 4px; rotate: 100deg }
.trail [data-verdict="pending"] { fill: var(--cream) }
.trail [data-verdict="intentional"] { fill: var(--fits) }
.trail [data-verdict="sour"] { fill: var(--clash); scale: 0.7 }

.purrs { display: flex; align-items: center; justify-content: end; gap: 12px; white-space: nowrap }
.purrs strong { font: 700 1.4rem var(--font-heading); animation: swell 0.5s ease-out }
.multiplier { padding: 2px 10px; border-radius: 1em; background: var(--panel); color: var(--dim); font-size: 0.85rem }
.multiplier.raised { background: var(--fits); color: var(--ink); font-weight: 700 }

.review h2, .total strong { margin: 0; font: 700 1.5rem / 1.2 var(--font-heading) }
.review p, .total p { margin: 0; color: var(--dim); font-size: 0.9rem }
.review p { display: flex; align-items: center; gap: 8px }
.total { min-width: max-content; text-align: end; line-height: 1.1 }
.total strong { display: block; line-height: 1 }

.stars { display: inline-flex; color: var(--star, #ffd466) }
.stars .earned { fill: currentColor }

@keyframes swell { from { scale: 1.25; color: var(--fits) } }

/* The bar's height is fixed, so that the stage never moves. These leave room in it for a long name. */
@container (max-width: 1100px) {
  .trail { gap: 0; max-width: 196px }
  .trail svg { width: 14px; height: 14px }
}

@container (max-width: 900px) {
  .chord-name strong { font-size: 1.5rem }
  .chord-name span { font-size: 0.8rem }
  .purrs { flex-direction: column-reverse; align-items: end; gap: 0 }
  .purrs strong, .review h2, .total strong { font-size: 1.15rem }
  .multiplier, .review p, .total p { font-size: 0.75rem }
}

:global(.upright) {
  .chord-name { grid-area: 2 / 1 / 3 / 3; height: 56px }
}

/* On a phone that's on its side, the readouts share their row with the masthead's buttons. */
:global(.compact) {
  .trail svg { width: 12px; height: 12px }
  .chord-name strong { font-size: 1.2rem }
  .chord-name span { font-size: 0.75rem; line-height: 1.15 }
  .review h2, .total strong { font-size: 1.15rem; white-space: nowrap }
  .review p, .total p { flex-wrap: wrap; gap: 0 6px; font-size: 0.75rem; line-height: 1.1 }
}
