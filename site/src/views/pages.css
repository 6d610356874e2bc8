.pages { display: grid; gap: 0.75rem 1.25rem }
header { display: flex; justify-content: space-between; align-items: center }
h2, p { margin: 0 }
.choices { display: grid; gap: 0.75rem; align-content: start }
.segmented { display: grid; grid: auto / auto-flow auto }
.across { display: grid; grid-template-columns: auto 1fr; gap: 0.75rem; align-items: center }
