.place {
  min-width: 2.25rem;
  padding: .1rem .4rem;
  border-radius: 1rem;
  background: color-mix(in srgb, var(--primary) 16%, transparent);
  color: var(--primary-text);
  font-size: .8rem;
  font-weight: 700;
  text-align: center;
}

.chosen { display: flex; flex: 1; align-items: center; gap: .6rem }
.chosen button { margin-inline-start: auto }

.offers {
  display: grid;
  grid-template-columns: repeat(auto-fill, minmax(var(--offer-width, 11.5rem), 1fr));
  gap: .5rem;
}

.offers button {
  display: grid;
  justify-content: start;
  justify-items: start;
  gap: 0;
  height: auto;
  padding: .5rem .75rem;
  border: 1px dashed var(--input);
  background: none;
}

.offers button:hover { background: var(--muted) }
.offers span { display: flex; align-items: center; gap: .3rem }

.ranked { display: flex; flex-wrap: wrap; gap: .5rem 1.25rem; padding: 0; list-style: none }
.ranked li { display: flex; align-items: center; gap: .4rem; margin: 0 }
