.dials {
  --dial-size: 7.6rem;

  display: grid;
  grid-template-columns: 5fr 3fr 5fr;
  background: var(--panel);
  color: #f1f2fb;
}
.dials > div { display: grid; justify-items: center; align-content: start; gap: 0.3rem; min-width: 0; padding: 0.7rem 0.6rem }
.local { --plan: var(--daylight); background: #ffffff0a }

h3 { display: flex; align-items: center; gap: 0.6rem; min-height: 1.4rem; margin: 0; color: var(--plan); font-size: 1.05rem; text-align: center }
p { margin: 0; color: #b6bbd9; font-size: 0.82rem; text-align: center }

.pair { display: flex; gap: clamp(0.5rem, 2vw, 1.8rem) }
figure { display: flex; align-items: center; gap: 0.6rem; margin: 0 }
figcaption { display: grid; width: 4.8rem; color: #b6bbd9; font-size: 0.82rem; line-height: 1.15 }
b { color: #f1f2fb; font-size: 1.75rem; font-weight: 600 }

.warning-lamp { background: #c62f41; color: white }
.break-lamp { background: var(--clip); color: var(--on-clip) }
.warning-lamp, .break-lamp {
  display: flex;
  align-items: center;
  gap: 0.25em;
  padding: 0.1rem 0.5rem;
  border-radius: 1rem;
  font: 600 0.72rem var(--font-sans);
  white-space: nowrap;
}

@media (width < 74rem) {
  .dials { --dial-size: 6.4rem }
  figure { flex-direction: column; gap: 0.1rem }
  figcaption { text-align: center }
  b { font-size: 1.35rem }
  p { min-height: 3em }
}

@media (width < 46rem) {
  .dials { --dial-size: 4.9rem; grid-template-columns: 1fr 1fr }
  .dials > div { padding-inline: 0.2rem }
  .local { grid-area: 1 / 1 / 2 / 3 }
  .local figure { flex-direction: row; gap: 0.6rem }
  .local p { min-height: 0 }
  .pair { gap: 0.3rem }
  [data-strategy] h3 { flex-direction: column; gap: 0.1rem; height: 2.7rem; font-size: 0.95rem }
  p { min-height: 6em }
}
