.menu { width: min(46rem, 100vw - 1rem); max-width: none }

h3 {
  margin: 1rem 0 0.3rem;
  padding-bottom: 0.2rem;
  border-bottom: 1px solid var(--rule);
  color: var(--tomato);
  font: italic 700 1.25rem var(--font-heading);
}

.dishes { display: grid; grid-template-columns: repeat(auto-fill, minmax(min(7.5rem, 30%), 1fr)); gap: 0.3rem }

.house { display: flex; align-items: end; margin-block: 0.6rem 0.3rem; border-bottom: 1px solid var(--rule) }
.house h3 { flex: 1; margin: 0; border: 0 }
.house button { min-height: 2.5rem; margin-bottom: 0.3rem }
