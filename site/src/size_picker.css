fieldset { display: grid; gap: 0.5rem; border: 0; padding: 0 }
.sizes { display: grid; grid-template-columns: repeat(6, 1fr); gap: 0.375rem }
.scales { grid-template-columns: repeat(3, 1fr) }

/* Stet puts a message about the choice after the last size. */
.sizes > :global(:not(label)) { grid-column: 1 / -1 }

label {
  position: relative;
  display: flex;
  align-items: center;
  justify-content: center;
  min-height: 2.5rem;
  border: 1px solid var(--border);
  border-radius: var(--radius);
  font-weight: 600;
}

label:hover { border-color: var(--primary) }
label:has(:checked) { border-color: var(--primary); background: var(--primary); color: var(--primary-foreground) }
label:has(:focus-visible) { outline: 2px solid var(--ring); outline-offset: 2px }
input { position: absolute; inset: 0; width: 100%; height: 100%; margin: 0; opacity: 0; cursor: pointer }
