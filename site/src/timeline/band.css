.timeline-row { display: grid; grid-template-columns: var(--gutter) 1fr }
.track { position: relative; cursor: crosshair }

.row-label {
  position: sticky;
  left: 0;
  z-index: 5;
  align-content: center;
  padding-left: var(--inset);
  background: var(--card);
  color: var(--muted-foreground);
  font-size: 0.72rem;
  line-height: 1.1;
}
