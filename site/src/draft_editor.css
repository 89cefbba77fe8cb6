form { max-width: none }
.pair, .choices { display: grid; gap: 1rem; width: 100%; grid-template-columns: 1fr 1fr }
.choices { grid-template-columns: 1fr 1fr 1fr }
@media (width < 56rem) { .pair, .choices { grid-template-columns: 1fr } }

.choice { padding: 0.85rem 1rem; cursor: pointer; font-weight: 550 }
.choice small { display: block; font-weight: 400; color: var(--muted-foreground) }
.choice:has(:checked) { border-color: var(--primary); box-shadow: 0 0 0 1px var(--primary) }

.rates { display: grid; gap: 0.75rem; align-content: start; padding: 1rem }
.steps { display: grid; gap: 0.75rem; outline: none }
.rate { display: grid; gap: 0.5rem; grid-template-columns: 1fr 1fr 2.25rem; align-items: start }
.rate > button { margin-top: 1.6rem }
.add { justify-self: start }
