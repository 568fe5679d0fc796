.clip { inset-block: 0.12rem; z-index: 2; border-radius: 0.35rem; background: var(--clip); color: var(--on-clip); cursor: grab }

.face {
  position: absolute;
  inset: 0;
  container-type: inline-size;
  display: flex;
  justify-content: center;
  align-items: center;
  gap: 0.25rem;
  overflow: hidden;
  font-size: 0.72rem;
  font-weight: 600;
  white-space: nowrap;
}
.face :global(svg) { flex: none; width: 0.8rem; height: 0.8rem }
@container (width < 4.6rem) { .length { display: none } }
@container (width < 0.85rem) { .face :global(svg) { display: none } }

.clip:active { cursor: grabbing }

/* A finger scrolls the timeline, unless it's on the clip that's already selected. */
.clip[aria-pressed="true"] {
  z-index: 3;
  outline: 2px solid var(--playhead);
  outline-offset: 1px;
  touch-action: none;
}

/* The handles are mostly outside the clip, so that a short one still has a middle to hold. */
.handle { position: absolute; inset-block: 0; width: calc(6px + min(5px, 15%)); cursor: ew-resize }
.start { left: -6px }
.finish { right: -6px }

.clip:is(:hover, [aria-pressed="true"]) .handle::after {
  content: "";
  position: absolute;
  inset-block: 15%;
  width: 6px;
  border: 1px solid var(--card);
  border-radius: 3px;
  background: var(--playhead);
}
.start::after { left: 1px }
.finish::after { right: 1px }

@media (pointer: coarse) {
  .clip[aria-pressed="true"] .handle { border-inline: 8px solid transparent; margin-inline: -12px; box-sizing: content-box }
}
