figure { margin: 0 0 0.75rem; print-color-adjust: exact }
.scale { display: block; color: var(--muted-foreground) }
.bars { display: flex; height: 8rem; margin-bottom: 2.5rem; border-top: 1px dashed var(--border) }
.day { position: relative; display: flex; flex: 1; align-items: end; justify-content: center; min-width: 0 }
.day:hover { background: var(--muted) }
.day small { position: absolute; top: 100%; color: var(--muted-foreground) }
.bar { width: 82%; min-height: 3px; border-radius: 3px 3px 0 0; background: var(--edition) }
.ahead .bar, .ahead .swatch { opacity: 0.4 }
.today::after {
  content: "Today"; position: absolute; top: calc(100% + 1.1rem); left: 50%; z-index: 1; translate: -50%;
  font-size: 0.75rem; font-weight: 600; white-space: nowrap;
}

figcaption { display: flex; flex-wrap: wrap; gap: 0 1rem; font-size: 0.85em; color: var(--muted-foreground) }
figcaption span:first-of-type { margin-inline-start: auto }
.swatch {
  display: inline-block; width: 0.7em; height: 0.7em; margin-inline-end: 0.4em;
  border-radius: 2px; background: var(--edition);
}
