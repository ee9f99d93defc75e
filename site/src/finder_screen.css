.finder { display: grid; grid-template-columns: minmax(0, 1fr); gap: 1.5rem; align-items: start }
.panel { scroll-margin-top: 4.5rem }
.reach { font-size: 1.125rem }
.reach strong { color: var(--primary-text) }

@media (width >= 60rem) {
  .finder { grid-template-columns: 22rem minmax(0, 1fr) }
  .panel { position: sticky; top: 4.5rem }
}
