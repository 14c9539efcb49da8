.none { margin: 0.5rem 0 0; font: italic 1.1rem / 1.3 var(--font-heading) }
.homemade { display: grid; grid-template-columns: repeat(auto-fill, minmax(min(7.5rem, 30%), 1fr)); gap: 0.3rem }
