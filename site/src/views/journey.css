.journey { display: flex; flex-wrap: wrap; gap: 0.6rem 0.9rem; align-items: center }
.swallow { width: 13rem; height: 2.75rem; font-size: 0.95rem }
.swallow svg { width: 1.9rem; height: auto }
.gauge { flex: 1 1 12rem; display: grid; gap: 0.3rem; font-variant-numeric: tabular-nums }
.gauge p { display: flex; justify-content: space-between; margin: 0 }
.gauge progress { width: 100% }
