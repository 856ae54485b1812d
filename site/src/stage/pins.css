.track { stroke: var(--player); stroke-opacity: 0.22; stroke-width: 14; stroke-linecap: round }
.stop { fill: var(--player); opacity: 0.55 }
.rail text { fill: var(--player); font: italic 20px var(--font-heading) }

.pin, .sounding { transition: translate 0.14s ease-out }
.face, .point, .sounding circle { fill: var(--player) }
.sounding line { stroke: var(--player); stroke-width: 2.5; opacity: 0.6 }
.silent .head { opacity: 0.45; rotate: 35deg }

.instrument { fill: var(--ink); stroke-width: 2.6; stroke-linecap: round }
.instrument .tube { fill: none; stroke: var(--ink) }
.instrument .detail { fill: none; stroke: var(--player) }
