.adding, .own-scale { display: grid; gap: 0.5rem }
.own-scale { justify-items: start }

.shelf {
  display: grid;
  grid-template-columns: repeat(auto-fill, minmax(min(20rem, 100%), 1fr));
  gap: 1rem;
  padding: 0;
  list-style: none;
}

/* Each pair is drawn as the end of a shoe box, with a lid. */
.box {
  display: flex;
  align-items: center;
  gap: 0.25rem;
  padding: 1rem;
  border: 1px solid var(--border);
  border-top: 0.625rem solid var(--primary);
  border-radius: 0.25rem 0.25rem var(--radius) var(--radius);
  background: var(--card);
}

.size { display: grid; min-width: 5.5rem }
.size strong { line-height: 1.1; font-size: 1.875rem; font-weight: 800; letter-spacing: -0.03em }
.title { flex: 1; min-width: 0; overflow-wrap: anywhere }
.marking { display: flex; flex-wrap: wrap; align-items: center; column-gap: 0.5rem; min-height: 1.75rem }
h2 { margin: 0; font-size: 1rem }
