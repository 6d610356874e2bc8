.trail { stroke: var(--mustard) }
.trail.fading { opacity: 0; transition: opacity 1.5s 1.5s }
.bulge, .bitten, .crumb { pointer-events: none }
.skin { fill: var(--wall) }
.filling { fill: var(--mustard) }

.sandwich { stroke: var(--wall); stroke-width: 2; stroke-linejoin: round }
.bread { fill: #fff3d1 }
.crust, .crumb { fill: #e8b065 }
.tomato { fill: #e5372f }
.lettuce { fill: #6cc24a }

.bitten { animation: bite 900ms ease-in forwards }
.crumb { animation: scatter 1.4s ease-out forwards }

@keyframes bite {
  from { translate: 130px 20px; scale: 1.7; opacity: 0 }
  20%, 45% { translate: 85px 8px; scale: 1.7; opacity: 1 }
  to { translate: 0 4px; scale: 0.2 }
}

@keyframes scatter {
  60% { opacity: 1 }
  to { translate: 64px 0; opacity: 0 }
}
