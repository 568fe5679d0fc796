.panel { padding-block: 0.4rem }
.homecoming { margin: 0.7rem 0 0.4rem; color: var(--muted-foreground); font-size: 0.88rem }

.peak { display: inline-flex; align-items: center; vertical-align: middle; gap: 0.5rem; width: auto; color: var(--plan); cursor: pointer }
.peak b { width: 1.7rem; text-align: right }
.peak:hover b { text-decoration: underline }
.meter { width: 5rem; height: 0.45rem; overflow: hidden; border-radius: 1rem; background: var(--secondary) }
.meter span { display: block; height: 100%; background: var(--plan) }

/* An arrowhead runs on past the bar's end, as on the dial. */
.scale { position: relative; display: grid; gap: 0.2rem; margin-right: 0.3rem }
.off-scale { color: var(--alarm) }
.off-scale small { color: inherit; font-size: 0.72rem; font-weight: 600; line-height: 1; text-align: center; white-space: nowrap }
.off-scale::after {
  content: "";
  position: absolute;
  inset: -0.2rem -0.5rem auto auto;
  width: 0.7rem;
  height: 0.85rem;
  background: currentColor;
  clip-path: polygon(0 0, 100% 50%, 0 100%);
}
