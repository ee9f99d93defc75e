.welcome {
  display: grid;
  grid-template-columns: repeat(auto-fit, minmax(min(22rem, 100%), 1fr));
  place-content: center;
  align-items: center;
  gap: 1.5rem;
  max-width: 62rem;
  min-height: 100dvh;
  margin-inline: auto;
  padding: 1rem;
}

.pitch {
  display: grid;
  gap: 1rem;
  padding: clamp(1.25rem, 4vw, 3rem);
  border-radius: 1.25rem;
  background: var(--primary);
  color: var(--primary-foreground);
}

.logo { width: 2.5rem; height: 2.5rem }
h1 { margin: 0; font-size: clamp(2rem, 5vw, 2.75rem); font-weight: 800 }
p { margin: 0; font-size: 1.125rem }

.example { display: flex; align-items: center; margin-top: 0.5rem }
.step { flex: 1; margin-bottom: 1.5rem; border-bottom: 3px solid; font-size: 0.8125rem; text-align: center }
.bib { display: grid; width: 5.5rem; padding: 0.5rem; border-radius: var(--radius); background: var(--card); color: var(--foreground); text-align: center }
.bib b { font-size: 1.875rem; font-weight: 800; line-height: 1.1 }
