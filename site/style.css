@import "stet/look";

@palette { color: #b3304f; gray: warm }

:root {
  --font-heading: "Iowan Old Style", "Palatino Linotype", Palatino, Georgia, serif;
  --radius: 10px;
  --tablecloth: light-dark(#f7e9d2, #21171a);
  --paper: #fffdf7;
  --wall: #5c1130;
  --inside: #f0708a;
  --mustard: #ffc21f;
}

:root, body { background: var(--tablecloth) }

/* The layout. The sheet is as large as it can be with the bars above and below it in view. */

.studio {
  display: grid;
  grid-template:
    "masthead stage" auto
    "panel stage" 1fr / 18rem minmax(0, max(34rem, (100dvh - 9rem) * 4 / 3));
  gap: 1rem 2rem;
  justify-content: center;
  padding: 1rem 1.5rem;
}

:is(.masthead, .panel section) > * { margin: 0 }
.masthead { grid-area: masthead; display: grid; gap: 0.5rem }
.masthead h1 { font-size: 1.5rem; line-height: 1.1; letter-spacing: -0.01em }
.masthead em { display: block; font-size: 2rem; color: var(--primary-text) }
.stage { grid-area: stage; display: grid; gap: 0.75rem; align-content: start }

@media (width < 56rem) {
  .studio { grid-template: "masthead" "stage" "panel" / minmax(0, 1fr); padding: 0.75rem }
  .masthead h1 { font-size: 1.4rem }
  .masthead em { display: inline; font-size: inherit }
}

.toolbar { display: flex; flex-wrap: wrap; gap: 0.4rem; align-items: center }

@media (width < 42rem) {
  .toolbar .segmented { flex-basis: 100%; display: grid; grid: auto / auto-flow 1fr }
  .toolbar { column-gap: 0.2rem }
  .toolbar > button:not(.icon) { padding-inline: 0.5rem }
}

@media (width < 24rem) {
  .toolbar > button:not(.icon) > svg { display: none }
}

.kind { display: grid; padding-block: 0.2rem; text-align: start }
.help { display: grid; gap: 0.75rem; max-width: 30rem }

/* The panel. */

.panel { grid-area: panel; display: grid; gap: 0.75rem; align-content: start }

.panel section {
  display: grid;
  gap: 0.6rem;
  padding: 0.8rem;
  border-radius: calc(var(--radius) * 1.4);
  background: var(--card);
}

.panel h2 { font: 600 0.8rem var(--font-sans); color: var(--muted-foreground) }
.panel .segmented { display: grid; grid: auto / auto-flow 1fr }
.tools { display: grid; grid-template-columns: repeat(5, minmax(0, 1fr)); gap: 0.25rem }
.pictures { display: grid; grid-template-columns: repeat(6, 1fr); gap: 0.4rem }
.pictures > * { grid-column: span 2; padding-inline: 0.25rem }
.pictures > .wider { grid-column: span 3 }
.tools button { flex-direction: column; gap: 0.2rem; height: auto; padding: 0.55rem 0; font-size: 0.75rem }
.tools [aria-pressed="true"] { background: var(--primary); color: var(--primary-foreground) }
.panel .slider { display: grid; grid-template-columns: 4.25rem 1fr; align-items: center }

/* The sheet is paper, so it stays light in dark mode. */

.sheet {
  position: relative;
  container-type: inline-size;
  aspect-ratio: 4 / 3;
  overflow: hidden;
  border-radius: 6px;
  background: var(--paper);
  box-shadow: 0 1px 2px #4a231a33, 0 8px 28px #4a231a22;
}

/* A finger on the sheet can't scroll. So on a phone the whole sheet fits the screen, with room for a
   thumb on both sides or else above and below. Unlike dvh, svh stays the same as the page scrolls. */
@media (any-pointer: coarse), (height < 30rem) {
  .sheet {
    --thumbs: 128px;
    --with-room-beside: min(100vw - var(--thumbs), (100svh - 1rem) * 4 / 3);
    --with-room-above: calc((100svh - var(--thumbs)) * 4 / 3);
    max-width: max(var(--with-room-beside), var(--with-room-above));
    margin-inline: auto;
  }
}

.layer { position: absolute; inset: 0; width: 100%; height: 100%; will-change: transform }
.surface { cursor: crosshair; touch-action: none; user-select: none; outline: none }
.surface:focus-visible { outline: 3px solid var(--ring); outline-offset: -3px }
.line { fill: none; stroke-linecap: round; stroke-linejoin: round }
.wall { stroke: var(--wall) }
.inside { stroke: var(--inside) }
.pen { stroke: #2b2024 }
.look-points .pen { stroke: #c9b8bb }
.look-shading .tube-layer { opacity: 0.2 }
.tube-layer, .trail { transition: filter 400ms }
.squinting :is(.tube-layer, .trail) { filter: blur(0.65cqw) contrast(1.25) }
.shading-layer { opacity: 0; filter: blur(0.35cqw); transition: opacity 700ms }
.brushing .shading-layer { opacity: 0.25; transition-duration: 100ms }
.look-shading .shading-layer { opacity: 1; transition-duration: 100ms }

.hint {
  position: absolute;
  inset: auto auto 12% 8%;
  max-width: 42%;
  margin: 0;
  font: italic clamp(0.8rem, 2.6cqw, 1.5rem) / 1.3 var(--font-heading);
  color: #7d666b;
  pointer-events: none;
}

.ring { fill: none; stroke: #2b2024; stroke-width: 1.5; pointer-events: none }
.ring .halo { stroke: white; stroke-width: 4.5 }

/* Each picture in a printout is a whole page, with its own margin. */

.printout { display: none }

@page a4 { size: 297mm 210mm; margin: 0 }
@page letter { size: 279.4mm 215.9mm; margin: 0 }
@page a3 { size: 420mm 297mm; margin: 0 }

@media print {
  body > :has(~ .printout), .printout ~ * { display: none }
  :root:has(.printout), body:has(> .printout) { background: none }
  .printout { display: block }
  .printout svg { display: block; max-width: none; break-inside: avoid }
  .printout svg + svg { break-before: page }
  .printout[data-paper="a4"] { page: a4 }
  .printout[data-paper="letter"] { page: letter }
  .printout[data-paper="a3"] { page: a3 }
}
