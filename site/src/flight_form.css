.flight-form { width: 68rem; max-width: calc(100vw - 1.5rem) }
form { max-width: none; gap: 0.9rem }
h2, p { margin: 0 }

fieldset { min-width: 0; margin: 0; padding: 0; border: 0 }
legend { margin-bottom: 0.3rem; padding: 0; font-weight: 700 }
.reading { margin-left: 0.6rem; font-weight: 400 }
.reading:not(.danger) { color: var(--success) }

.fields { display: grid; grid-template-columns: 1fr 8rem 4.6rem 17.5rem 17.5rem 2.3rem; align-items: end; gap: 0.5rem }
label, .when, .how-long { min-width: 0; gap: 0.2rem 0.3rem; color: var(--muted-foreground); font-size: 0.8rem; font-weight: 400 }
input, select { width: 100%; min-width: 0; color: var(--foreground); font-size: 0.95rem }

.when { display: grid; grid-template-columns: 6fr 5fr }
.how-long { display: grid; grid-template-columns: 1fr auto 1fr auto; align-items: center }
.when span, .how-long span { grid-column: 1 / -1 }
.when span, .clock-change span, .add-change { overflow: hidden; text-overflow: ellipsis; white-space: nowrap }

.extras { display: flex; gap: 1rem; margin: -0.5rem 0 -0.35rem }
.extras button { display: block; font-size: 0.8rem }
.add-change { flex: 0 1 auto; min-width: 0 }

.clock-change { grid-template-columns: 12.6rem 17.5rem 2.3rem }
.break { grid-template-columns: 7rem 11.3rem 11.3rem 2.3rem }
.clock-change, .break {
  display: grid;
  align-items: end;
  gap: 0.5rem;
  padding-left: 0.6rem;
  border-left: 3px solid var(--border);
}

footer { display: flex; flex-wrap: wrap; gap: 0.5rem }
.add { margin-right: auto }

@media (width < 66rem) {
  .fields { grid-template-columns: 1fr 7.4rem 4.2rem }
  .when { grid-column: 1 / -1 }
  .clock-change { grid-template-columns: 1fr 2.3rem }
  .clock-change .when { grid-row: 2 }
  fieldset { position: relative }
  legend { min-height: 2rem; padding: 0.4rem 2.4rem 0 0 }
  .remove { position: absolute; top: -2.3rem; right: 0 }
}

@media (width < 40rem) {
  .break { grid-template-columns: 1fr 1fr }
  .break .how-long { grid-row: 2 }
  .break .how-long input { padding-inline: 0.3rem }
  .break > :global(button) { justify-self: end }
}
