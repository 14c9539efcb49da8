h2, p, dl { margin: 0 }
h2 { font: 700 1.7rem / 1.1 var(--font-heading); white-space: pre-wrap; overflow-wrap: anywhere }

.score { display: flex; border-block: 1px solid var(--rule); padding-block: 0.6rem; text-align: center }
.score div { flex: 1 }
.score div + div { border-inline-start: 1px solid var(--rule) }
.score dt { font-size: 0.72rem; letter-spacing: 0.1em; text-transform: uppercase }
.score dd { margin: 0; font: 700 1.9rem / 1.1 var(--font-heading); font-variant-numeric: lining-nums }
#turns { color: var(--tomato) }

.party { display: grid; grid-template-columns: 1fr 1fr; gap: 0.4rem; margin: 0; padding: 0; list-style: none }
.party li { display: flex; align-items: center; gap: 0.4rem; margin: 0; font-size: 0.88rem }
.party .fed { color: #2c6b2a; font-weight: 600 }

.initial {
  display: grid;
  flex: none;
  place-items: center;
  width: 1.45rem;
  height: 1.45rem;
  border: 2px solid var(--ink);
  border-radius: 5px;
  color: var(--ink);
  font-size: 0.8rem;
  font-weight: 700;
}

/* There's room for three lines, so that the buttons don't move as the news changes. */
.words { min-height: 3lh; font: italic 1.1rem / 1.3 var(--font-heading) }
.notice { color: var(--tomato); font-weight: 700 }

.actions { display: flex; flex-wrap: wrap; gap: 0.4rem }
.actions :global(.share) { flex: 100%; min-height: 2.75rem }
.actions button { flex: 1; min-height: 2.75rem; padding-inline: 0.4rem }

/* Where room is short, the faces show who's hungry, and the list is left for screen readers. */
@media (max-aspect-ratio: 1 / 1), (max-width: 39.5rem), (max-height: 38rem) {
  .order { grid-template-columns: 1fr auto; align-items: center; gap: 0.5rem }
  .party { position: absolute; width: 1px; height: 1px; overflow: hidden; clip-path: inset(50%) }
  .words, .actions { grid-column: 1 / -1 }
  h2 { font-size: 1.3rem }
  .score { border: 0; padding: 0 }
  .score div { padding-inline: 0.55rem }
  .score dd { font-size: 1.4rem }
  .words { font-size: 1rem }
  .actions { flex-wrap: nowrap }
  .actions :global(.share) { flex: 0 0 2.75rem; padding: 0 }
  .actions :global(.share .caption) { position: absolute; width: 1px; height: 1px; overflow: hidden; clip-path: inset(50%) }
}
