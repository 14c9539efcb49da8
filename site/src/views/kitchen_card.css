.kitchen { grid-template-columns: minmax(0, 1fr); gap: 0.7rem }
.top { display: flex; align-items: center; justify-content: space-between }
.top button { flex: none; margin-inline-end: -0.4rem; padding-inline: 0.4rem }
h2, p { margin: 0 }
h2 { font: 700 1.5rem / 1.1 var(--font-heading); white-space: pre-wrap; overflow-wrap: anywhere }
label { display: flex; align-items: center; gap: 0.6rem }

/* A phone zooms in on a field whose text is any smaller. */
input { flex: 1; min-width: 0; font-size: 1rem }

/* There's room for two lines, so that the buttons don't move as the news changes. */
.news { min-height: 2lh; font: italic 1.05rem / 1.3 var(--font-heading) }
.refused { color: var(--tomato); font-weight: 700 }

.actions { display: flex; gap: 0.4rem }
.actions > :global(button) { flex: 1 1 auto; min-height: 2.75rem; padding-inline: 0.4rem }
.actions :global([role="menu"]) { background: var(--paper); color: var(--ink); overflow-wrap: anywhere }
.actions :global([role="menuitem"]) { min-height: 2.5rem }
.actions :global([role="menuitem"]:focus) { background: #f1e4c3 }

@media (max-aspect-ratio: 1 / 1), (max-width: 39.5rem), (max-height: 38rem) {
  .kitchen { gap: 0.45rem; padding-block: 0.8rem 1.1rem }
  h2 { font-size: 1.3rem }
  .news { font-size: 1rem }
}
