/* A heading sits closer to what it introduces than to what's above it. */
h3 { margin-block: .5rem -.5rem; color: var(--muted-foreground); font-size: .95rem }

.list small, .status { white-space: normal }
.list li > div { flex-basis: 13rem }
header { flex-wrap: nowrap; align-items: start }
.shared-days { display: flex; flex-wrap: wrap; gap: .5rem; padding: 0; list-style: none }
.shared-days li { margin: 0 }
