.special { display: grid; grid-template-columns: 8.5rem 1fr; align-items: center; gap: 1rem; min-height: 11rem }
p { margin: 0; font: italic 1.1rem / 1.3 var(--font-heading) }
.cooking { text-align: center }
