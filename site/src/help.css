.help { width: min(40rem, 100vw - 2rem); max-width: none }
h2 { outline: none; font-size: 1.5rem }
h3 { margin: 14px 0 0; color: #f7a256; font-size: 1.1rem }
p { margin: 4px 0 0; line-height: 1.45 }
button { margin-top: 16px }

/* Each row is an octave. */
.ruler { display: grid; grid-template-columns: repeat(12, 1fr); gap: 3px; margin: 10px 0 0; padding: 0; list-style: none }
.ruler li { margin: 0; padding: 2px 0; border-radius: 6px; background: var(--night); color: var(--dim); font-size: 0.8rem; text-align: center }
.ruler .harsh { background: var(--clash); color: var(--ink); font-weight: 700 }

.keys { display: flex; flex-wrap: wrap; gap: 6px 20px; margin: 8px 0 0; padding: 0 }
.keys li { display: flex; align-items: center; gap: 4px; margin: 0 }
