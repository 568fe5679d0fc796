.inspector {
  display: flex;
  flex: 1;
  min-width: 0;
  flex-wrap: wrap;
  justify-content: end;
  align-items: center;
  gap: 0 0.8rem;
  font-size: 0.88rem;
}
.hint { color: var(--muted-foreground); line-height: 1.1 }
.caveat { color: var(--warning); font-size: 0.8rem }

strong, .steppers, .stepper { display: flex; align-items: center; white-space: nowrap }
strong { gap: 0.4rem }

/* A long route gives way, so that the bar keeps its height. */
.flight-route { flex: 1; justify-content: inherit; width: 0 }
.flight-route :global(svg) { flex: none }
.flight-route span { overflow: hidden; text-overflow: ellipsis }

.steppers { gap: 0.3rem }
.reading { display: grid; flex: none; width: 4.4rem; line-height: 1.1; text-align: center }
.mover { flex: 0 1 auto; flex-direction: column; gap: 0; width: 2.7rem; min-width: 0; line-height: 1 }
small { color: var(--muted-foreground); font-size: 0.68rem }

/* Its height is fixed, or selecting a clip would push that clip out from under the pointer. */
@media (width < 62rem) {
  .inspector { flex-basis: 100%; justify-content: center; height: 4.4rem; text-align: center }
  .steppers { flex-basis: 100%; justify-content: center; gap: 0 }
  .steppers:has(.mover) { gap: 0.2rem; min-width: 0 }
}
