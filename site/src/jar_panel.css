.jar-panel { display: grid; gap: .5rem; justify-items: center; text-align: center }
.jar-panel > :global(svg) { margin-top: -3.5rem }
.jar-panel > * { margin-block: 0 }
.my-odds { max-width: 20rem }

.demand { width: 100%; max-width: 20rem; margin-top: .5rem }

.track {
  height: .6rem;
  margin-bottom: .25rem;
  overflow: hidden;
  border-radius: 1rem;
  background: var(--border);
}

.track div { height: 100%; background: var(--primary) }
.over .track div { background: var(--terracotta) }

.parties {
  display: grid;
  grid-template-columns: repeat(auto-fill, minmax(19rem, 1fr));
  gap: .5rem;
  padding: 0;
}

.parties li {
  display: flex;
  align-items: center;
  justify-content: space-between;
  gap: .75rem;
  margin: 0;
  padding: .6rem .9rem;
  border: 1px solid var(--border);
  border-radius: var(--radius);
  background: var(--card);
}

.parties li div { display: grid }
.parties b { font-weight: 600 }
.parties .mine { --olive: var(--my-olive); border-color: var(--my-olive) }

.olive-count { display: flex; align-items: center; gap: .4rem; white-space: nowrap }

.olive-count::before {
  content: "";
  width: 1rem;
  height: .75rem;
  border-radius: 50%;
  background: var(--olive, #8a9a2b);
  rotate: -30deg;
}
