.lane { fill: var(--muted-foreground) }
.lane.runs-small { fill: var(--runs-small) }
.lane.runs-large { fill: var(--runs-large) }
.heading { fill: var(--foreground); font-size: 14px; font-weight: 600 }
.lane-label { fill: var(--foreground); font-size: 12px; font-weight: 700; letter-spacing: 0.06em; text-transform: uppercase }

.bib { --paper: var(--card); --ink: var(--foreground); --number: var(--primary-text); outline: none; text-decoration: none }
.bib.owned { --paper: var(--foreground); --ink: var(--background); --number: var(--background) }
.bib.unconnected { --number: var(--muted-foreground) }
.bib.owned.faded { --paper: color-mix(in oklab, var(--foreground) 35%, var(--card)) }
.bib rect { fill: var(--paper); stroke: var(--input) }
.bib.unconnected rect { stroke-dasharray: 4 3 }
.bib.faded rect { stroke: var(--border) }
.bib:is(:hover, .on-chain, [aria-current]) rect { stroke: var(--primary); stroke-width: 3 }
.bib:focus-visible rect { stroke: var(--ring); stroke-width: 5 }
.bib > circle { fill: var(--ink); opacity: 0.25 }
.bib text { fill: var(--ink); text-anchor: middle }
.bib.faded:not(.owned) text { opacity: 0.45 }
.maker { font-size: 9px; letter-spacing: 0.05em; text-transform: uppercase }
.bib .size { fill: var(--number); font-size: 24px; font-weight: 800 }
.name { font-size: 11.5px; font-weight: 600 }
.bib.faded :global(.warning-shape) { opacity: 0.45 }

.line { fill: none; stroke: currentColor }
.casing { fill: none; stroke: var(--card) }
.chain-link circle { fill: currentColor; stroke: var(--card) }
.chain-link, .difference { pointer-events: none }
.difference :is(circle, path) { fill: var(--label-fill, var(--card)); stroke: var(--label-edge, var(--input)) }
.difference text { fill: var(--label-text, var(--foreground)); font-size: 11px; font-weight: 700; text-anchor: middle }

.legend { display: flex; flex-wrap: wrap; gap: 0.25rem 1.25rem; margin: 0; padding: 0; color: var(--muted-foreground) }
.legend li { display: flex; align-items: center; gap: 0.375rem; margin: 0 }
.legend .units { display: block; flex-basis: 100%; color: var(--foreground) }
.swatch { width: 1.25rem; height: 0.8rem; border: 1px solid var(--input); border-radius: 3px; background: var(--card) }
.swatch.owned { background: var(--foreground) }
.swatch.stroke { height: 3px; background: var(--input) }
