.draws {
  display: grid;
  grid-template-columns: repeat(auto-fill, minmax(min(21rem, 100%), 1fr));
  gap: 1rem;
  padding: 0;
}

.card { display: grid; justify-items: start; gap: .5rem; margin: 0 }
.card > * { margin-block: 0 }
.card .row { margin-top: .5rem }
