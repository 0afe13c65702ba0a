h2 { font-size: 1.6rem }
.mine { color: var(--my-olive) }
ol, ul { padding: 0; list-style: none }

ol li {
  display: flex;
  align-items: center;
  gap: .5rem;
  margin-block: .2rem;
  color: var(--muted-foreground);
}

ol li :global(svg) { flex: none; color: var(--terracotta) }
ol .taken, ol .taken :global(svg) { color: var(--primary-text) }
.verdict { font-size: 1.1rem; font-weight: 600 }
.partners li { margin: 0; font-size: .85rem }

@media (prefers-reduced-motion: no-preference) {
  ol li { animation: appear .3s backwards }
  .verdict { animation: appear .3s .9s backwards }
}

@keyframes appear { from { opacity: 0; translate: -.5rem 0 } }
