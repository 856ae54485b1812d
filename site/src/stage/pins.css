.rail line { stroke: var(--player); stroke-opacity: 0.22; stroke-width: 14; stroke-linecap: round }
.rail circle { fill: var(--player); opacity: 0.55 }
.rail text { fill: var(--player); font: italic 20px var(--font-heading) }

.pin { transition: translate 0.14s ease-out }
.face, .point, .foot { fill: var(--player) }
.sounding-string { stroke: var(--player); stroke-width: 2.5; opacity: 0.6 }
.silent { opacity: 0.45 }
.silent .sounding-string { display: none }

.instrument { fill: var(--ink); stroke-width: 2.6; stroke-linecap: round }
.instrument .tube { fill: none; stroke: var(--ink) }
.instrument .detail { fill: none; stroke: var(--player) }
