/* The words wrap, so that the last column stays in sight beside the rankings on a small laptop. */
.stack :global(:is(th, td > span)) { white-space: normal }
