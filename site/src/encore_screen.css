/* Its height includes any scroll bar, so that one can't push the buttons off the screen. */
ol { display: flex; height: 66px; margin: 0; padding: 0; overflow-x: auto; list-style: none; scrollbar-width: thin; scrollbar-color: var(--edge) transparent }
li { flex: none; margin: 0; padding-right: 6px }
li button { position: relative; display: grid; align-content: center; gap: 4px; width: 100%; height: 100%; padding: 0 4px; border: 2px solid transparent; border-radius: 12px; background: var(--panel); text-align: center; white-space: normal; outline-offset: -2px }
li button:hover { border-color: var(--edge) }
li button[aria-current="true"] { border-color: var(--cream); background: var(--edge) }
li strong { font: 700 1.1rem / 1 var(--font-heading) }
li .clashing strong { color: var(--clash); font-size: 0.95rem }
.mark { position: absolute; top: 1px; left: 1px; display: flex; font-size: 22px }
.notes { line-height: 1 }
.notes span { color: var(--player); font-size: 0.85rem; font-weight: 700 }

.controls { display: flex; flex-wrap: wrap; align-items: center; gap: 8px }
.controls p { flex: 1; margin: 0 4px; color: var(--dim); font-size: 0.9rem }
.transport { min-width: 6.5rem }

@media (prefers-reduced-motion: no-preference) {
  ol { scroll-behavior: smooth }
}

:global(.upright) {
  .controls p { flex-basis: 100%; order: -1; text-align: center }
  .controls button { flex: 1 1 40%; min-height: 44px }
}

/* On a phone that's on its side this would be squeezed into a tall column, and the chords could then
   scroll up under a message. */
:global(.sideways) {
  .controls p { display: none }
  .transport { margin-right: auto }
}

:global(.compact) {
  ol { height: 54px }
  li button { gap: 2px }
  li .clashing strong { font-size: 0.85rem }
}
