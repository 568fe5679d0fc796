.panel { padding-block: 0.4rem }
.homecoming { margin: 0.7rem 0 0.4rem; color: var(--muted-foreground); font-size: 0.88rem }

.peak { display: inline-flex; align-items: center; gap: 0.5rem; width: auto; color: var(--plan); cursor: pointer }
.peak b { width: 1.7rem; text-align: right }
.peak:hover b { text-decoration: underline }
.meter { width: 5rem; height: 0.45rem; overflow: hidden; border-radius: 1rem; background: var(--secondary) }
.meter span { display: block; height: 100%; background: var(--plan) }
