.finder { display: grid; grid-template-columns: minmax(0, 1fr); gap: 1.5rem; align-items: start }
.panel { scroll-margin-top: 4.5rem }
.blank-map { align-content: center; justify-content: center; min-height: 24rem; border-radius: var(--radius); background: var(--muted) }
.reach { font-size: 1.125rem }
.reach strong { color: var(--primary-text) }

@media (width >= 60rem) {
  .finder { grid-template-columns: 22rem minmax(0, 1fr) }

  /* The panel stays in view beside a tall map. Its padding leaves room for a focus ring. */
  .panel {
    position: sticky;
    top: 4.5rem;
    max-height: calc(100dvh - 6rem);
    margin: -0.25rem;
    padding: 0.25rem;
    overflow-y: auto;
  }
}
