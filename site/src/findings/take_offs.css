.legend { display: flex; flex-wrap: wrap; gap: 0 1.2rem; font-size: 0.88rem; font-weight: 600 }
.legend span { color: var(--plan) }
.legend span::before { content: "■ " }

.chart { display: grid; grid-template-columns: repeat(12, 1fr); gap: 0.2rem; margin-top: 0.5rem }
p { margin: 0.4rem 0 0; color: var(--muted-foreground); font-size: 0.8rem; text-align: center }

.choice { display: grid; grid-template-columns: 100%; gap: 0.3rem; min-width: 0; padding: 1.2rem 0.2rem 0.3rem; border-radius: 0.5rem; text-align: center; cursor: pointer }
.choice:hover { background: var(--muted) }
.choice[aria-pressed="true"] { background: var(--body-night); font-weight: 700 }
.take-off { font-size: 0.82rem }

.bars { display: flex; justify-content: center; align-items: end; gap: 2px; height: 9rem }
.bar { position: relative; flex: 0 1 2rem; border-radius: 0.25rem 0.25rem 0 0; background: var(--plan) }
.bar small { position: absolute; inset: auto -0.3rem 100%; color: var(--plan); font-size: 0.72rem }

@media (prefers-reduced-motion: no-preference) { .bar { transition: height 0.25s } }
@media (width < 46rem) {
  .chart { grid-template-columns: repeat(6, 1fr) }
  .bars { height: 6rem }
  .bar small { font-size: 0.62rem }
}
