.help { width: min(32rem, 100vw - 1rem); max-width: none }
ol { display: grid; gap: 0.4rem; margin-block: 0.9rem; padding-inline-start: 1.3rem }
b, h3 { color: var(--tomato) }
h3 { margin-block: 1rem 0.3rem; font: italic 700 1.25rem var(--font-heading) }
