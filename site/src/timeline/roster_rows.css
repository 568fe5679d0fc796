.zones { height: 1rem }
.local-time { height: 2.6rem }
.clock-changes { height: 1.2rem }
.roster { height: 2.9rem }

/* The line runs down through the dates and the sky. */
.zone { inset-block: 0; z-index: 1; container: zone / inline-size; color: var(--primary-text); font-size: 0.72rem; line-height: 1.1rem }
.zone::before { content: ""; position: absolute; inset: 0 auto -2.6rem -1px; border-left: 2px solid; pointer-events: none }
.zone > span { display: block; width: fit-content; max-width: 100%; overflow: hidden; text-indent: 0.3rem; text-overflow: ellipsis; white-space: nowrap }
@container zone (width < 9rem) { .from { display: none } }

.date {
  top: 0;
  height: 1.3rem;
  container-type: inline-size;
  overflow: hidden;
  border-left: 1px solid var(--input);
  font-size: 0.72rem;
  font-weight: 600;
  white-space: nowrap;
}
.date span { padding-left: 0.3rem }
@container (width < 4.2rem) { .date span { opacity: 0 } }

/* A day that's too narrow for its date may still have room for its weekday. */
@container (2rem <= width < 4.2rem) { .date::before { content: attr(data-weekday) / ""; padding-left: 0.3rem } }

.sky { position: absolute; inset: 1.3rem 0 0; background: var(--sky-night) }
.daytime {
  inset-block: 0;
  background: linear-gradient(90deg, var(--dawn), var(--sky-day) 18% 82%, var(--dawn));
}
.tick {
  position: absolute;
  translate: -50%;
  color: #cdd3f5;
  font-size: 0.66rem;
  line-height: 1.3rem;
}
.tick.in-sun { color: #23304f }

/* The line runs up through the sky. */
.clock-change { inset-block: 0; font-size: 0.72rem; line-height: 1.2rem }
.clock-change::before { content: ""; position: absolute; inset: -1.3rem auto 0 -1px; border-left: 2px solid var(--clock-change) }
.clock-change span { display: block; width: fit-content; max-width: 100%; overflow: hidden; text-indent: 0.3rem; text-overflow: ellipsis; white-space: nowrap }
.clock-change b { color: var(--clock-change) }

.ride { inset-block: 1.15rem; border-radius: 1rem; background: var(--ride) }
.duty { inset-block: 0.3rem; border-radius: 0.4rem; background: var(--duty) }

.flight, .layover {
  inset-block: 0.3rem;
  container: label / inline-size;
  display: grid;
  grid-template-columns: 100%;
  align-content: center;
  font-size: 0.78rem;
  line-height: 1.2;
  text-align: center;
  white-space: nowrap;
}
.flight span, .layover strong, small { overflow: hidden; text-overflow: ellipsis }
small { font-size: 0.68rem }

.flight { background: var(--flight); color: white; cursor: pointer }
.flight strong { display: flex; justify-content: center; align-items: center; gap: 0.25em }
.flight small { color: #d5dbe8 }

/* A narrow flight can be pressed from beside it too, but not from on top of another one. */
.flight::before { content: ""; position: absolute; inset: 0 min(0px, 50% - 8px) }
.flight::after { content: ""; position: absolute; inset: 0; z-index: 1 }
.flight[aria-pressed="true"] { background: var(--picked-flight) }
.flight[aria-pressed="true"]::after { z-index: 2; outline: 2px solid var(--playhead); outline-offset: 1px }

.layover { padding-inline: 0.2rem; pointer-events: none }
.layover small { color: var(--muted-foreground) }

@container label (width < 7rem) { .flight strong :global(svg) { display: none } }
@container label (width < 2rem) { strong, small { opacity: 0 } }
