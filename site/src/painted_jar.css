svg { display: block; width: 100%; max-width: 19rem; margin-inline: auto }

/* The glazes are the same by day and by night. */
.cobalt { fill: #2456a6 }
.lemon { fill: var(--lemon) }
.terracotta { fill: var(--terracotta) }
.cream { fill: #fff8e3 }
.shadow { fill: #0000001f }
.window { fill: #fff8e3; stroke: var(--terracotta); stroke-width: 5 }
.handle, .zigzag, .glint { fill: none; stroke-linecap: round; stroke-linejoin: round }
.handle { stroke: var(--terracotta); stroke-width: 14 }
.zigzag { stroke: #2456a6; stroke-width: 4 }
.glint { stroke: #fff; stroke-width: 6; opacity: .7 }

.fruit { stroke: #00000040; stroke-width: .6 }
.shade-0 { fill: #8a9a2b }
.shade-1 { fill: #a5b13e }
.shade-2 { fill: #6e8226 }
.fruit.mine { fill: #7b2d6e }
.shine { fill: #fff; stroke: none; opacity: .5 }

.held { transform: translate(160px, 40px) }

@media (prefers-reduced-motion: no-preference) {
  .inside { transition: transform .6s cubic-bezier(.4, 0, .3, 1.25) }
  .held { animation: pop-out .8s cubic-bezier(.2, .8, .4, 1.2) }
}

@keyframes pop-out {
  from { transform: translate(160px, 170px) rotate(-200deg) scale(.7) }
}
