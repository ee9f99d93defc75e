.doubt { stroke: #2b2100; stroke-linecap: round; stroke-linejoin: round }
.doubt .triangle { fill: #ffc933 }
.doubt.quiet { stroke: var(--muted-foreground) }
.doubt .disc { fill: var(--card) }
.doubt-icon { display: inline-block; flex: none; vertical-align: text-bottom }
