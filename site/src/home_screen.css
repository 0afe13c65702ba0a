.notice {
  display: flex;
  align-items: center;
  gap: .75rem;
  max-width: none;
  padding: .75rem 1rem;
  border-radius: var(--radius);
  background: color-mix(in srgb, var(--lemon) 25%, transparent);
  overflow-wrap: anywhere;
}

.extra-olives { color: var(--my-olive); font-size: 1rem; font-weight: 600 }

.notice + .two-columns { margin-top: 1.5rem }
