.plot { height: 10rem }
.layer { fill: var(--tone) }
