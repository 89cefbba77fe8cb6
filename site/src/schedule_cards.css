.tariffs { display: grid; gap: 1rem; grid-template-columns: repeat(auto-fit, minmax(14rem, 1fr)) }
.tariff { display: grid; gap: 0.75rem; align-content: start; padding: 1rem }

svg { width: 100%; height: 4.5rem }
polyline { fill: none; stroke-width: 2; vector-effect: non-scaling-stroke }
.area { fill: var(--primary-text); opacity: 0.12 }
.rates { stroke: var(--primary-text) }
.earlier { stroke: var(--muted-foreground); stroke-width: 1.5; stroke-dasharray: 4 3 }

ul { display: grid; gap: 0.35rem; margin: 0; padding: 0; font-variant-numeric: tabular-nums }
li { display: flex; flex-wrap: wrap; gap: 0 0.4rem; align-items: baseline; justify-content: end; font-size: 0.93em }
li > span { flex: 1; white-space: nowrap }
del { color: var(--muted-foreground); font-size: 0.85em; background: none }
