.plan { border-top: 1px solid var(--border) }

/* The heading stays put while the timeline scrolls under it. Its margin lets it reach over the
   canvas's padding, which would otherwise push it left at the end of the scroll. */
.heading {
  position: sticky;
  left: 0;
  z-index: 5;
  display: flex;
  align-items: center;
  gap: 0.2rem 0.5rem;
  width: 100cqw;
  min-height: 2.1rem;
  margin-right: calc(-1 * var(--inset));
  padding-inline: var(--inset) 0.4rem;
}
h3 { margin: 0; color: var(--plan); font-size: 1.05rem; white-space: nowrap }

.lanes { position: relative }
.lane { height: 1.7rem }
.pulls { height: 0.9rem }
.tiredness { height: 4.2rem }

.backdrop { position: absolute; inset: 0 0 0 var(--gutter) }
.body-night { inset-block: 0; background: var(--body-night) }

.ride, .on-duty, .night-duty, .duty-note { top: 0.12rem; height: 3.16rem }
.ride { height: 1.46rem; border-radius: 0.35rem; background: var(--ride); opacity: 0.55 }
.on-duty { background: var(--duty) }
.night-duty {
  background: repeating-linear-gradient(135deg, transparent 0 5px, #0000001f 5px 10px) var(--alarm);
}
.duty-note {
  container: note / inline-size;
  display: grid;
  place-content: safe center;
  overflow: hidden;
  color: white;
  font-size: 0.78rem;
  line-height: 1.2;
  text-align: center;
  white-space: nowrap;
}
.duty-note strong { display: flex; justify-content: center; align-items: center; gap: 0.25em }
.duty-note small { color: inherit; font-size: 0.68rem }

/* A break lies in the sleep lane, so its duty's note moves down to the light lane. */
.duty-note.under-break { top: 1.64rem; height: 1.64rem; font-size: 0.74rem; line-height: 1 }

@container note (width < 5.4rem) { .duty-note :global(svg) { display: none } }
@container note (width < 3.6rem) { .duty-note * { opacity: 0 } }

.pull { inset-block: 0.36rem; background: var(--effect) }
.pull.strong { inset-block: 0.12rem }

.origin { color: var(--muted-foreground); font-size: 0.78rem; white-space: nowrap }
button.origin { color: var(--primary-text) }
.adders { display: flex; align-items: center; margin-left: auto; background: var(--card) }
.adders .origin { margin-right: 0.4rem }
.adders button { gap: 0.3rem; padding-inline: 0.45rem; font-size: 0.8rem }

@media (width < 46rem) {
  .heading { flex-wrap: wrap; align-items: baseline; padding-top: 0.4rem; background: var(--card) }
  .adders { flex-basis: 100%; margin-left: 0 }
  .adders button { gap: 0.2rem; padding-inline: 0.25rem; font-size: 0.75rem }
}
