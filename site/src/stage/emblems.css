svg { flex: none; width: 1em; height: 1em }

.sun { fill: var(--sun) }
.sun path { stroke: var(--sun); stroke-width: 2.2; stroke-linecap: round }
.moon { fill: var(--moon) }
.disc { fill: var(--night) }
