.runs-small { background: color-mix(in oklab, var(--runs-small) 22%, transparent) }
.runs-large { background: color-mix(in oklab, var(--runs-large) 22%, transparent) }
.size-warning { display: block }
