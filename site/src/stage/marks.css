text { font-weight: 700 }

.snag polyline { fill: none; stroke: var(--clash); stroke-width: 2.5; stroke-linejoin: round; animation: buzz 0.09s linear infinite alternate }
.snag circle { fill: var(--ink); stroke: var(--clash); stroke-width: 2 }
.snag text { fill: var(--cream); font-size: 14px; text-anchor: middle }

.timer circle { fill: none; stroke-width: 7 }
.timer .spent { stroke: #57212e }
.timer .left { stroke: var(--clash) }
.timer text { fill: var(--clash); font-size: 22px; text-anchor: middle }
.timer.urgent { animation: throb 0.3s ease-in-out infinite alternate }

.threat circle { fill: var(--cream); stroke: var(--ink); stroke-width: 2 }
.threat text { fill: var(--ink); font-size: 17px; text-anchor: middle }

.soured text { fill: #dcea5a; font: italic 22px var(--font-heading); text-anchor: middle }
.plate { fill: var(--night) }

.way-out circle { fill: var(--fits); stroke: var(--ink); stroke-width: 1.5; animation: throb 0.6s ease-in-out infinite alternate }
.way-out path { fill: none; stroke: var(--ink); stroke-width: 3; stroke-linecap: round; stroke-linejoin: round }
.sign line { stroke: var(--cream); stroke-width: 3; stroke-linecap: round }
.detour { fill: none; stroke: var(--cream); stroke-width: 3; stroke-dasharray: 5 3.6 }

@keyframes buzz { from { translate: -0.7px 0 } to { translate: 0.7px 0 } }
@keyframes throb { to { scale: 1.12 } }

.forecast rect { fill: var(--cream) }
.forecast text { fill: var(--ink); font-size: 15px; text-anchor: middle }
.forecast.is-settles rect, .forecast.is-fits rect { fill: var(--fits) }
.forecast.is-clashes rect { fill: var(--clash) }

.hearts path { fill: #ff9db4; opacity: 0; animation: float 1.3s ease-out }
.hearts path:nth-child(2) { animation-delay: 0.15s }
.hearts path:nth-child(3) { animation-delay: 0.3s }

@keyframes float { from { opacity: 1; scale: 0.5 } 60% { opacity: 1 } to { transform: translateY(-44px); scale: 1.1 } }

.delight { animation: burst 0.4s ease-out }
.delight text { fill: var(--sun); stroke: var(--night); stroke-width: 6; stroke-linejoin: round; paint-order: stroke; font-size: 30px; text-anchor: middle }
.delight.is-moonlit text { fill: var(--moon) }

@keyframes burst { from { scale: 0.3; opacity: 0 } 70% { scale: 1.15 } }
