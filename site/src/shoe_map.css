figure { margin: 0 }
svg { display: block; width: 100%; background: var(--background) }
.resting { color: var(--foreground); opacity: 0.3; transition: opacity 150ms }
.resting.faded { opacity: 0.08 }
.lit { color: var(--primary); --label-fill: var(--primary); --label-edge: var(--primary); --label-text: var(--primary-foreground) }
