.marker { cursor: grab; outline: none; stroke: var(--wall); stroke-width: 2.5; stroke-linejoin: round }
.marker:active { cursor: grabbing }
.marker:hover .figure { scale: 1.1 }
.marker:focus-visible .figure { filter: drop-shadow(0 0 2px #1769e0) drop-shadow(0 0 3px #1769e0) }
.figure { transition: scale 120ms }
.face { fill: #ffc94d }
.eye { fill: white; stroke-width: 2 }
.pupil, .throat { fill: var(--wall) }
.pupil, .tongue, .teeth, text { stroke: none }
.tongue, .rim { fill: var(--inside) }
.teeth { fill: white }
.sign { fill: #1f7a48 }
text { fill: white; font: 700 14px var(--font-sans); letter-spacing: 1px; text-anchor: middle }

/* On a small sheet the markers are drawn larger, so that a finger can find them. */
@container (width < 32rem) {
  .figure, .marker:hover .figure { scale: 1.35 }
}
