.journey { display: flex; flex-wrap: wrap; gap: 0.6rem 0.9rem; align-items: center }
.swallow { width: 13rem; height: 2.75rem; font-size: 0.95rem }
.swallow svg { width: 1.9rem; height: auto }
.gauge { flex: 1 1 12rem; display: grid; gap: 0.3rem; font-variant-numeric: tabular-nums }
.gauge p { display: flex; justify-content: space-between; margin: 0 }
.gauge progress { width: 100% }

@media (width < 40rem) {
  .journey { gap: 0.5rem 0.4rem }
  .swallow { flex: 1 1 10.5rem; width: auto; padding-inline: 0.4rem; font-size: 0.875rem }
  .gauge, .take-away { order: 1 }
}
