small { color: var(--pencil); font: 0.75rem var(--font-sans) }
.fallen { color: var(--red-pen); font-weight: 700 }

.pitch { font: italic 1.2rem/1.35 var(--font-heading) }

/* In one column, the rule is stated above its board. */
@media (max-width: 56rem) { .pitch { font-size: 1.05rem; order: -1 } }
