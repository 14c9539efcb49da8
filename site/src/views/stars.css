.stars { display: inline-flex; gap: 0.1em; color: #b9a67d }
.stars span { display: flex }
.earned { color: #a86400 }
.earned :global(svg) { fill: #ffc531 }
