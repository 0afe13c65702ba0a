.replay {
  display: grid;
  grid-template: "jar story" auto "jar loads" auto "controls loads" 1fr / 19rem minmax(0, 1fr);
  gap: 1rem 3rem;
  align-items: start;
}

.jar { grid-area: jar }
.loads { grid-area: loads }
.controls { --gap: .5rem; grid-area: controls; justify-content: center }
.controls input { width: 100% }
.play { min-width: 8rem }

/* The least height keeps what's below from jumping at each olive. */
.story { display: grid; grid-area: story; align-content: start; gap: .6rem; min-height: 16.5rem }
.story > :global(*) { margin-block: 0 }

@media (max-width: 50rem) {
  .replay {
    grid-template: "jar controls" auto "story story" auto "loads loads" auto / 7.5rem minmax(0, 1fr);
    gap: 1rem;
  }

  .controls { align-self: end }
  .play { min-width: 0 }
}
