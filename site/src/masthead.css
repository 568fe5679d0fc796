.masthead { display: flex; flex-wrap: wrap; align-items: center; gap: 0.5rem 1rem }
h1 {
  display: flex;
  align-items: center;
  gap: 0.45rem;
  margin: 0 auto 0 0;
  color: var(--primary-text);
  font-size: 1.1rem;
}

.actions { --gap: 0.3rem }

@media (width < 46rem) {
  .masthead { margin-bottom: 0.7rem }
  .actions { --gap: 0.15rem }
  .actions :global(button:not(.icon)) { padding-inline: 0.5rem; font-size: 0.88rem }
}
