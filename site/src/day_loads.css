.days { display: grid; gap: .5rem }

.day {
  display: grid;
  grid-template-columns: 6rem minmax(0, 1fr) 6rem;
  align-items: center;
  gap: .15rem .75rem;
}

.day b { font-weight: 600 }
.day small { text-align: end }
.waiting span { grid-column: span 2 }

.track {
  display: flex;
  height: 2rem;
  overflow: hidden;
  border-radius: .5rem;
  background: color-mix(in srgb, #8a9a2b 18%, transparent);
}

.batch {
  flex: none;
  overflow: hidden;
  border-inline-end: 2px solid var(--background);
  background: #5f7120;
  color: #fff;
  font-size: .8rem;
  line-height: 2rem;
  text-indent: .5rem;
  text-overflow: ellipsis;
  white-space: nowrap;
}

.batch.latest { background: var(--lemon); color: #3b2f05 }
.batch.mine { background: #7b2d6e; color: #fff }

@media (prefers-reduced-motion: no-preference) {
  .latest { animation: pour .5s .7s backwards }
}

@keyframes pour { from { width: 0 } }

@media (max-width: 50rem) {
  .day { grid-template-columns: 1fr auto }
  .track { grid-area: 2 / span 2 }
}
