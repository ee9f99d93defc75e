header { display: flex; align-items: start; justify-content: space-between; gap: 0.5rem; margin: 0 }
h2 { margin: 0; overflow-wrap: anywhere }

.answer {
  display: grid;
  justify-items: center;
  padding: 0.75rem;
  border-radius: var(--radius);
  background: color-mix(in oklab, var(--primary) 10%, var(--card));
}

.answer strong { color: var(--primary-text); font-size: 3.5rem; font-weight: 800; line-height: 1.1 }
.answer .scale { color: var(--primary-text); font-weight: 700 }
.answer .beside { margin-top: 0.5rem; font-weight: 600 }

.chain { display: grid; gap: 0; margin: 0; padding: 0; list-style: none }
.chain li { margin: 0 }
.conversion { padding-block: 0.375rem }
.stop { display: flex; align-items: center; gap: 0.75rem; font-weight: 600 }
.stop span { overflow-wrap: anywhere }

.stop b {
  flex: 0 0 4.5rem;
  padding-block: 0.25rem;
  border: 2px solid var(--primary);
  border-radius: var(--radius);
  text-align: center;
}

.stop.owned b { border-color: var(--foreground); background: var(--foreground); color: var(--background) }

.comparison {
  margin-inline-start: calc(2.25rem - 1.5px);
  padding-block: 0.625rem;
  padding-inline-start: calc(3rem - 1.5px);
  border-inline-start: 3px solid var(--primary);
}

.comparison > * { margin: 0 }
