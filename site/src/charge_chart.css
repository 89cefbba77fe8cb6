figure { margin: 0; print-color-adjust: exact }
.bars { display: flex; height: 8rem; margin-block: 1.25rem 1.75rem }
.day { position: relative; display: flex; flex: 1; align-items: end; justify-content: center; min-width: 0 }
.day:hover { background: var(--muted) }
.day small { position: absolute; top: 100%; color: var(--muted-foreground) }
.bar { position: relative; width: 82%; min-height: 3px; border-radius: 3px 3px 0 0; background: var(--edition) }
.ahead .bar, span.ahead::before { opacity: 0.35 }
.today .bar::before {
  content: "Today"; position: absolute; bottom: 100%; left: 50%; z-index: 1; translate: -50%;
  font-size: 0.75rem; font-weight: 600; white-space: nowrap;
}

figcaption { display: flex; flex-wrap: wrap; gap: 0 1rem; font-size: 0.85em; color: var(--muted-foreground) }
figcaption span:first-of-type { margin-inline-start: auto }
figcaption span::before {
  content: ""; display: inline-block; width: 0.7em; height: 0.7em; margin-inline-end: 0.4em;
  border-radius: 2px; background: var(--edition, currentColor);
}

.edition-1 { --edition: var(--chart-1) }
.edition-2 { --edition: var(--chart-2) }
.edition-3 { --edition: var(--chart-3) }
.edition-4 { --edition: var(--chart-4) }
.edition-5 { --edition: var(--chart-5) }
.edition-6 { --edition: var(--chart-6) }
