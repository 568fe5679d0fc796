.key {
  display: flex;
  flex-wrap: wrap;
  justify-content: center;
  gap: 0.2rem 1.2rem;
  margin: 0.7rem 0 0;
  padding: 0;
  color: var(--muted-foreground);
  font-size: 0.8rem;
  list-style: none;
}
li { display: flex; align-items: center; gap: 0.4rem; margin: 0 }
i { width: 1.2rem; height: 0.8rem; border-radius: 0.15rem }

.night { background: var(--body-night) }
.alarm { background: var(--alarm) }
.transfer { background: var(--ride) }
[data-effect] { height: 0.3rem; background: var(--effect) }
.other { height: 0; border-top: 1px dashed var(--muted-foreground) }
