.timetable {
  display: grid;
  grid-template-columns: repeat(auto-fill, minmax(min(20rem, 100%), 1fr));
  gap: 1rem;
}

.card { display: block; break-inside: avoid }
.card > * { margin-block: 0 }
.unplaced { border-style: dashed; background: none }
h3 { font-family: var(--font-heading); font-size: 1.15rem }
ul, ol { padding: .5rem 0 0; list-style: none }

li {
  display: flex;
  align-items: baseline;
  flex-wrap: wrap;
  gap: 0 .6rem;
  margin: 0;
  padding-block: .4rem;
  border-top: 1px solid var(--border);
}

time { min-width: 4.6rem; font-variant-numeric: tabular-nums; font-weight: 600 }
.place { min-width: 2.2rem; font-weight: 600 }
li small { flex-basis: 100%; padding-inline-start: 2.8rem; font-weight: 400 }
.free time { font-weight: 400 }
time, .kilos { white-space: nowrap }
.names { flex: 1 }
.mine { color: var(--my-olive); font-weight: 600 }
