.menu { width: min(46rem, 100vw - 1rem); max-width: none }

h3 {
  margin: 1rem 0 0.3rem;
  padding-bottom: 0.2rem;
  border-bottom: 1px solid var(--rule);
  color: var(--tomato);
  font: italic 700 1.25rem var(--font-heading);
}

.dishes { display: grid; grid-template-columns: repeat(auto-fill, minmax(min(7.5rem, 30%), 1fr)); gap: 0.3rem }

.dish {
  display: grid;
  justify-items: center;
  align-content: start;
  gap: 0.15rem;
  padding: 0.2rem 0.2rem 0.6rem;
  border-radius: var(--radius);
  text-align: center;
}

.dish:hover, .dish[aria-current="true"] { background: #f5e7c4 }
.dish canvas { width: 100%; max-width: 7.5rem; transition: rotate 0.25s }
.dish:hover canvas { rotate: 12deg }
.name { font-size: 0.85rem; font-weight: 600 }
