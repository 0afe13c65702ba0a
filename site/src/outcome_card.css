section.outcome {
  --tint: var(--terracotta);
  display: grid;
  gap: 1rem;
  padding: 1.25rem 1.5rem;
  border-radius: calc(var(--radius) * 1.5);
  background: color-mix(in srgb, var(--tint) 14%, var(--card));
}

section.placed { --tint: #8a9a2b }
.outcome > * { margin-block: 0 }
h2 { font-size: 1.6rem }
dl { display: flex; flex-wrap: wrap; gap: 1rem 3rem }
dl div { display: block }
dt { display: flex; align-items: center; gap: .35rem; font-size: .9rem }
dd { margin: 0; font-size: 1.2rem; font-weight: 600 }
footer { justify-content: space-between }

/* A printed timetable is for everyone. */
@media print { section.outcome { display: none } }
