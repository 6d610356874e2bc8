/* It hangs from the top, so that the buttons stay put as it grows. */
.pages-dialog {
  --above: clamp(0.5rem, 50dvh - 23rem, 8rem);
  width: 60rem;
  max-width: calc(100vw - 1rem);
  max-height: calc(100dvh - var(--above) - 0.5rem);
  margin-top: var(--above);
  padding: 1rem;
}

.pages {
  display: grid;
  grid-template: "header header" "preview choices" "preview saving" 1fr / minmax(0, 1fr) 19rem;
  gap: 0.75rem 1.25rem;
  align-items: start;
}

header { grid-area: header; display: flex; justify-content: space-between; align-items: center }
h2, p { margin: 0 }
.choices { grid-area: choices; display: grid; gap: 0.75rem }
.saving { grid-area: saving; display: grid; gap: 0.6rem; padding-top: 0.75rem; border-top: 1px solid var(--border) }
.page-buttons { display: grid; grid-template-columns: repeat(4, minmax(0, 1fr)); gap: 0.4rem }
.page-buttons button { padding-inline: 0 }
.segmented { display: grid; grid: auto / auto-flow auto }
.across { display: grid; grid-template-columns: auto 1fr; gap: 0.75rem; align-items: center }

@media (width < 36rem) {
  .pages { grid-template: "header" "preview" "choices" "saving" / minmax(0, 1fr) }
}

/* The preview is paper, so it stays light in dark mode. */

.preview {
  grid-area: preview;
  width: 100%;
  height: auto;
  border-radius: 6px;
  background: var(--paper);
  box-shadow: 0 0 0 1px var(--border);
}

.join { stroke: #1769e0; stroke-width: 2; vector-effect: non-scaling-stroke }
.page-number circle { fill: #1769e0; stroke: white; stroke-width: 4 }
.page-number text { fill: white; font: 700 36px var(--font-sans); text-anchor: middle }
