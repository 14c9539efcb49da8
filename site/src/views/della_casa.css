.none { margin: 0.5rem 0 0; font: italic 1.1rem / 1.3 var(--font-heading) }
.homemade { display: grid; grid-template-columns: repeat(auto-fill, minmax(min(7.5rem, 30%), 1fr)); gap: 0.3rem }
.homemade:focus { outline: none }
.entry { display: grid; grid-template: 1fr / minmax(0, 1fr); gap: 0.15rem }
.entry > :global(.small) { min-height: 2.2rem; padding-inline: 0.2rem }
