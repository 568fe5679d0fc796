.clip { inset-block: 0.12rem; z-index: 2; border-radius: 0.35rem; background: var(--clip); color: var(--on-clip) }

.face {
  position: absolute;
  inset: 0;
  container-type: inline-size;
  display: flex;
  justify-content: center;
  align-items: center;
  gap: 0.25rem;
  overflow: hidden;
  font-size: 0.72rem;
  font-weight: 600;
  white-space: nowrap;
}
.face :global(svg) { flex: none; width: 0.8rem; height: 0.8rem }
@container (width < 4.6rem) { .length { display: none } }
@container (width < 0.85rem) { .face :global(svg) { display: none } }
