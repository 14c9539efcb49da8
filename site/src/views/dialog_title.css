.title { display: flex; align-items: center; gap: 0.75rem }
h2 { flex: 1; margin: 0; font: 700 2rem / 1.1 var(--font-heading) }
p { margin: 0 }
