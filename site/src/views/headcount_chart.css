.plot { height: 13rem }
.layer { fill: var(--tone) }
.dimmed .layer { fill: color-mix(in oklab, var(--tone) 25%, var(--card)) }
.lit { fill: var(--foreground) }
