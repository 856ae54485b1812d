.pads { display: grid; grid-template-columns: repeat(3, 1fr) 60px; gap: 12px }

.voice { display: grid; grid-template-columns: 40px repeat(4, 1fr); align-items: center; gap: 6px; padding: 7px 10px; border: 2px solid transparent; border-radius: 16px; background: var(--panel) }
.voice.owing { border-color: var(--clash) }
.voice circle { fill: var(--player) }

button { display: grid; place-items: stretch; grid-template: 100% / 100%; min-width: 0; padding: 0; height: 44px; border-radius: 10px; background: color-mix(in srgb, var(--player) 14%, transparent); color: var(--player); touch-action: none; user-select: none }
button:hover { background: color-mix(in srgb, var(--player) 28%, transparent) }
button:disabled { opacity: 0.3 }
button.settles { background: var(--fits); color: var(--ink) }
.face { position: relative; display: flex; align-items: center; justify-content: center; gap: 7px }
b { font-size: 1.6rem; line-height: 1; translate: 0 -2px }
button :global(kbd) { border: 0; background: none; box-shadow: none; color: inherit; font-size: 0.8rem }

.oops { --player: var(--cream); display: flex; flex-direction: column; align-items: center; justify-content: center; gap: 2px; height: auto; border-radius: 16px; font-size: 0.9rem; font-weight: 700; line-height: 1.2 }

/* Each has a corner of its own, so there's room for both on the narrowest button. */
.toward { position: absolute; right: -3px; display: flex; font-size: 19px }
.toward.is-sunny { top: -5px }
.toward.is-moonlit { bottom: -5px }

/* On a phone they're stacked as the rails are, with the highest voice on top. */
:global(.upright) {
  .pads { grid-template-columns: 1fr 60px }
  .voice { padding-block: 3px }
  .by-clarinet { grid-row: 1 }
  .by-horn { grid-row: 2 }
  .by-cello { grid-row: 3 }
  .oops { grid-area: 1 / 2 / 4 }
}

/* In a narrow row, the arrows need the room more than the spaces between them do. */
@media (max-width: 1000px), (max-height: 700px) {
  .pads { gap: 6px }
  .voice { grid-template-columns: 32px repeat(4, 1fr); gap: 4px; padding-inline: 5px }
  .face { gap: 1px }
}

:global(.compact) {
  .pads { grid-template-columns: repeat(3, 1fr) 52px; gap: 4px }
  .voice { grid-template-columns: 26px repeat(4, 1fr); gap: 3px; padding: 0 2px; border-radius: 12px }
  .oops { border-radius: 12px }
}

@media (max-width: 900px) {
  button :global(kbd) { display: none }
}
