.notes { display: grid; grid-template-columns: repeat(auto-fit, minmax(min(100%, 19rem), 1fr)); gap: 1rem; font-size: 0.9rem }
h3 { margin: 0 0 0.6rem; font-size: 1.2rem }
p { margin: 0.7rem 0 0 }

svg { display: block; width: 100%; max-width: 26rem }
.night { fill: var(--body-night) }
line { stroke: var(--input); stroke-width: 0.5 }
text { fill: var(--muted-foreground); font-size: 9px; text-anchor: middle }
[data-effect] { fill: var(--effect); font-weight: 700 }

.rates { display: grid; grid-template-columns: auto 1fr; align-items: baseline; gap: 0.4rem 0.8rem; margin: 0 }
dt { color: var(--primary-text); font-size: 1.3rem; font-weight: 700 }
dd { margin: 0 }

@media (hover: none) { .keys { display: none } }
