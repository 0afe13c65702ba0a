.welcome {
  display: flex;
  flex-wrap: wrap;
  align-items: center;
  align-content: center;
  justify-content: center;
  gap: 2rem 5rem;
  min-height: calc(100dvh - 6px);
  padding: 2rem 1rem;
}

.welcome > .stack { max-width: 26rem; text-align: center }
.welcome h1 { font-size: 2.25rem }
p { font-size: 1.05rem; color: var(--muted-foreground) }
.welcome :global(svg[role=img]) { margin-top: -3.5rem }
