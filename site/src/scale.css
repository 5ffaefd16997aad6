.scale { display: block; width: 100%; max-width: 38rem; margin-inline: auto }

.brass { fill: var(--brass); stroke: var(--brass-dark); stroke-width: 1.5 }
.wood { fill: var(--wood) }
.needle { fill: #e2603f }
.chain, .dial { fill: none; stroke: var(--brass); stroke-width: 1.5; opacity: 0.75 }
.chain { stroke-dasharray: 5 2 }

/* The beam's ends are 195 from its middle, so a turn of 9 degrees moves them 30.5 up or down. */
.scale { --tilt: 0 }
.scale.left_sinks { --tilt: -1 }
.scale.right_sinks { --tilt: 1 }
.beam { transform-origin: 330px 50px; transform: rotate(calc(var(--tilt) * 9deg)) }
.pan.left { transform: translateY(calc(var(--tilt) * -30.5px)) }
.pan.right { transform: translateY(calc(var(--tilt) * 30.5px)) }

@media (prefers-reduced-motion: no-preference) {
  .beam, .pan { transition: transform 0.9s cubic-bezier(0.3, 1.5, 0.5, 1) }
}
