svg { display: block; width: var(--dial-size); height: var(--dial-size) }

.rim { fill: none; stroke-width: 9 }
.night { stroke: #5753c9 }
.sun { stroke: var(--sky-day) }
.body-day { stroke: #efe3c4 }
.empty-gauge { stroke: #ffffff1f }
.gap { fill: none; stroke: var(--plan); stroke-width: 26; opacity: 0.28 }

.mark { stroke: #ffffff55 }
text { fill: #b6bbd9; font-size: 9.5px; text-anchor: middle; dominant-baseline: central }
.feeling { fill: #f1f2fb; font-size: 13px; font-weight: 600 }
.overrun, .off-scale { fill: #ff8793 }

g { fill: currentColor; stroke: currentColor; stroke-width: 2.5 }
g circle { stroke: none }
g .tip { stroke: var(--panel); stroke-width: 2 }
.local-hand { color: var(--daylight) }
.body-hand, .gauge-hand { color: var(--plan) }
.faint-hand { color: var(--daylight); stroke-width: 1; stroke-dasharray: 2 2 }
.faint-hand .tip { r: 3; stroke-width: 1; stroke-dasharray: none }
