.page { max-width: 96rem; margin-inline: auto; padding: 0.5rem clamp(0.6rem, 2vw, 2rem) 3rem }

.route { margin: 0; font-size: clamp(1.3rem, 3vw, 1.75rem); line-height: 1.2 }
.verdict { margin: 0.1rem 0 0; color: var(--muted-foreground) }

.stage {
  margin-top: 0.55rem;
  overflow: clip;
  border: 1px solid var(--border);
  border-radius: 0.9rem;
  background: var(--card);
  box-shadow: 0 0.4rem 1.5rem -0.6rem #1a1b3a30;
}

.toolbar {
  display: flex;
  flex-wrap: wrap;
  align-items: center;
  gap: 0.3rem 1rem;
  padding: 0.45rem var(--inset);
  border-bottom: 1px solid var(--border);
}
