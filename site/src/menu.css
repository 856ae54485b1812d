.lessons { display: grid; grid-template-columns: repeat(3, 1fr); gap: 12px; min-height: 58px; margin: 0; padding: 0; list-style: none; counter-reset: lesson }
.lessons li { display: flex; align-items: center; gap: 12px; margin: 0; color: var(--dim) }
.lessons li::before { counter-increment: lesson; content: counter(lesson); flex: none; display: grid; place-items: center; width: 36px; height: 36px; border-radius: 50%; background: var(--panel); font: 700 1.2rem var(--font-heading); transition: background 0.3s, color 0.3s }
.lessons li.current { color: var(--cream) }
.lessons li.current::before { background: var(--cream); color: var(--ink) }
.lessons p { margin: 0; line-height: 1.25 }
.lessons strong { display: block; font: 700 1.2rem / 1.2 var(--font-heading) }

.demo { position: relative }
.demo p { position: absolute; top: 7%; left: 2.5%; width: 15em; margin: 0; color: var(--dim); font: italic 1.1rem / 1.3 var(--font-heading) }

.pieces { display: grid; grid-template-columns: repeat(3, 1fr); gap: 12px; margin-top: 4px }
.pieces button { display: flex; align-items: center; gap: 14px; height: auto; min-height: 84px; padding: 10px 18px; border: 2px solid var(--edge); border-radius: 16px; background: var(--panel); color: var(--cream); text-align: start; transition: translate 0.15s, border-color 0.15s }
.pieces button:hover { border-color: var(--cream); translate: 0 -2px }
.pieces button.first { --star: var(--ink); border-color: #f7a256; background: #f7a256; color: var(--ink) }
.pieces button > :global(svg) { flex: none; width: 26px; height: 26px; fill: currentColor }
.about, .record { display: grid; font-size: 0.9rem }
.about { flex: 1 }
.about strong { font: 700 1.5rem / 1.2 var(--font-heading) }
.record { justify-items: end; gap: 2px; white-space: nowrap }
.last-duet { justify-self: center }

@media (max-width: 1000px) {
  .demo p { width: 11em; font-size: 0.85rem }
  .pieces button { gap: 8px; padding: 8px 10px }
  .about strong { font-size: 1.25rem }
  .about, .record { font-size: 0.8rem }
}

:global(.upright) {
  .lessons { grid-template-columns: 1fr }
  .lessons li { grid-area: 1 / 1; opacity: 0 }
  .lessons li.current { opacity: 1 }
  .demo p { position: static; width: auto; margin-top: 6px; font-size: 0.95rem; text-align: center }
  .pieces { grid-template-columns: 1fr; gap: 8px; margin: 0 }
  .pieces button { min-height: 64px; padding-inline: 16px; gap: 14px }
  .last-duet { justify-self: stretch; min-height: 44px }
}

:global(.sideways) {
  /* The bars here are the masthead, a lesson and the pieces, and then the last duet's button too. */
  .demo { --bars: 180px; width: calc((100dvh - var(--bars)) * var(--stage-ratio)); margin: 0 auto }
  .demo:has(~ .last-duet) { --bars: 215px }

  .demo p { display: none }
  .lessons { grid-template-columns: 1fr; justify-items: center; min-height: 0 }
  .lessons li { grid-area: 1 / 1; opacity: 0 }
  .lessons li.current { opacity: 1 }
  .pieces button { min-height: 56px; padding-block: 4px }
  .about span, .pieces button > :global(svg) { display: none }
}
