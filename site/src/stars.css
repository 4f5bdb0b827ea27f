.stars, .star { display: flex }
.star { color: #bdb49c }
.earned { color: #a87400 }
.earned :global(svg) { fill: var(--duckling) }
