.cards { display: grid; grid-template-columns: repeat(auto-fit, minmax(min(100%, 24rem), 1fr)); gap: 1rem }
article { display: grid; gap: 0.9rem }
h3 { margin: 0; font-size: 1.2rem }

.line { display: grid; grid-template-columns: 1fr auto; gap: 0.3rem; font-size: 0.88rem }
strong { color: var(--plan, inherit) }
.times { color: var(--muted-foreground) }

.clock-change { margin: 0; color: var(--clock-change) }

.strip, .clock-change, dl { grid-column: 1 / -1 }
.strip { position: relative; height: 1.5rem; overflow: hidden; border-radius: 0.3rem; background: var(--paper) }
.sky { height: 0.8rem; background: var(--sky-night) }
.daytime { inset-block: 0; background: var(--sky-day) }
.night { inset-block: 0; background: var(--body-night) }
.slept { inset-block: 0.4rem; border-radius: 0.2rem; background: var(--clip) }

dl { display: grid; grid-template-columns: 3fr 4fr 4fr; gap: 0.5rem; margin: 0 }
dl > div { display: grid; align-content: space-between }
dt { color: var(--muted-foreground); font-size: 0.75rem; font-weight: 400 }
dd { margin: 0; font-size: 1.1rem; font-weight: 600 }
