svg { position: absolute; inset: 0; width: 100%; height: 100%; overflow: visible }
polyline { fill: none; stroke-linejoin: round; vector-effect: non-scaling-stroke }
.area { fill: var(--plan); opacity: 0.13 }
.line { stroke: var(--plan); stroke-width: 2 }
.other { stroke: var(--muted-foreground); stroke-dasharray: 3 3; opacity: 0.7 }

.peak {
  position: absolute;
  translate: -50% 50%;
  padding: 0 0.3rem;
  border-radius: 1rem;
  background: var(--plan);
  color: var(--card);
  font-size: 0.68rem;
  font-weight: 700;
  line-height: 1rem;
}
