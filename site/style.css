@import "stet/look";

@palette { color: #b3304f; gray: warm }

:root {
  --paper: #fffaf0;
  --wall: #5c1130;
  --inside: #f0708a;
}

.sheet { position: relative; aspect-ratio: 4 / 3; max-width: 960px; background: var(--paper) }
.layer { position: absolute; inset: 0; width: 100%; height: 100%; will-change: transform }
.line { fill: none; stroke-linecap: round; stroke-linejoin: round }
.wall { stroke: var(--wall) }
.inside { stroke: var(--inside) }
