/* Its sizes are shares of the stage's width, so it has the same place on the stage at any size. */
.wish { position: absolute; top: 0.7cqw; left: 0.7cqw; display: grid; grid-template-columns: auto 1fr; gap: 0 0.3em; margin: 0; padding: 0.2em 0.5em; border: 0.1em solid var(--player); border-radius: 0.6em; background: var(--panel); font: 2.2cqw / 1.25 var(--font-heading); white-space: nowrap; user-select: none; animation: appear 0.3s ease-out }
.wish > em { grid-column: 1 / -1; color: var(--player) }
span { display: flex; align-items: center; gap: 0.25em }
span > :global(svg) { font-size: 1.2em }

@keyframes appear { from { opacity: 0 } }

:global(.upright) {
  .wish { grid-template-columns: auto; padding: 0.1em 0.3em; font-size: 3.35cqw; line-height: 1.2 }
}
