.construction { display: block; width: 100%; height: auto }
.body { fill: var(--foreground); opacity: 0.04 }
.overshoot { fill: var(--primary-text); opacity: 0.22 }
.on-trial { fill: var(--foreground) }
.neighbor { fill: var(--foreground); opacity: 0.25 }
.guide { fill: none; stroke: var(--primary-text); stroke-width: 0.75px; vector-effect: non-scaling-stroke }
text { font: 58px var(--font-caption); fill: var(--primary-text) }
