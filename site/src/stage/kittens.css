.cat { --shade: color-mix(in srgb, var(--player) 72%, #5a2418); stroke-linecap: round }
.cat.by-pepper { --shade: color-mix(in srgb, var(--player) 68%, #232842) }

.fur { fill: var(--player) }
.shade { fill: var(--shade) }
.white { fill: #fff8ee }
.paw { stroke: var(--shade); stroke-width: 1 }
.pink { fill: #f28c9b }
.iris { fill: #cfe58a }
.pupil { fill: var(--ink) }
.tail, .line, .stripes, .lid, .mouth, .whiskers { fill: none }
.tail { stroke: var(--shade); stroke-width: 11; transform-origin: 18px -12px; animation: sway 1.6s ease-in-out infinite alternate }
.line { stroke: var(--shade); stroke-width: 1.5 }
.stripes { stroke: var(--shade); stroke-width: 3.5 }
.lid { stroke: var(--ink); stroke-width: 2.6; display: none }
.mouth { stroke: var(--ink); stroke-width: 1.5 }
.whiskers { stroke: #fff8ee; stroke-width: 1.1; opacity: 0.85 }
.snore { fill: var(--dim); font: italic 19px var(--font-heading); animation: drift 2.6s ease-out infinite }

.head, .chest, .rump, .ear, .face, .pupil { transition: translate 0.22s, scale 0.22s, rotate 0.22s }
.head { translate: 0 -74px }
.ear { transform-origin: 16px -16px }
.face { translate: calc(var(--heading) * 6px) 0 }

.is-content .eye, .is-delighted .eye, .is-asleep .eye { display: none }
.is-content .lid, .is-delighted .lid, .is-asleep .lid { display: inline }
.is-content .head { animation: nod 1.6s ease-in-out infinite alternate }
.is-content .whole, .is-worried .whole { animation: land 0.3s ease-out }

.is-delighted .whole { animation: bounce 0.22s ease-out infinite alternate }
.is-delighted .mouth { d: path("M -7 14 q 7 14 14 0 Z"); fill: #f28c9b }
.is-delighted .tail { animation-duration: 0.3s }

.is-worried .ear { rotate: 32deg }
.is-worried .pupil { scale: 0.45 0.9 }
.is-worried .mouth { d: path("M -5 18 q 5 -7 10 0") }
.is-worried .tail { animation-duration: 0.35s }

.is-asleep .head { translate: -4px -30px; rotate: -8deg }
.is-asleep .chest { scale: 1.3 0.7 }
.is-asleep .lid { scale: 1 -1 }
.is-asleep .tail { animation: none; scale: 0.85 0.5 }

.is-crouching .head { translate: calc(var(--heading) * 7px) -34px }
.is-crouching .chest { scale: 1.15 0.6 }
.is-crouching .rump { translate: calc(var(--heading) * -16px) -22px; animation: wiggle 0.2s ease-in-out infinite alternate }

.is-crouching .tail { translate: -22px -16px; scale: 0.8 }

.is-leaping .whole { scale: 0.9 1.12 }

.target { fill: var(--ink) }
.target rect { stroke: var(--player); stroke-width: 3; fill: var(--player); animation: beckon 0.5s ease-in-out infinite alternate }
.trail { fill: none; stroke: var(--player); stroke-width: 4; stroke-linecap: round; stroke-dasharray: 0 12 }

@keyframes sway { from { rotate: -8deg } to { rotate: 12deg } }
@keyframes nod { from { rotate: -5deg } to { rotate: 5deg } }
@keyframes wiggle { from { rotate: -5deg } to { rotate: 5deg } }
@keyframes land { from { scale: 1.18 0.78 } }
@keyframes bounce { to { translate: 0 -10px } }
@keyframes drift { to { translate: 6px -16px; opacity: 0 } }
@keyframes beckon { to { opacity: 0.5 } }
