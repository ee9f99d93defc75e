.warning-shape { stroke: #2b2100; stroke-linecap: round; stroke-linejoin: round }
.warning-shape .triangle { fill: #ffc933 }
.warning-shape.quiet { stroke: var(--muted-foreground) }
.warning-shape .disc { fill: var(--card) }
.warning-icon { display: inline-block; flex: none; vertical-align: text-bottom }
