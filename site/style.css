@import "stet/look";

@palette { color: #b5321c; gray: warm }

:root {
  --font-heading: "Iowan Old Style", "Palatino Linotype", Palatino, Georgia, serif;
  --radius: 10px;
  --paper: #fdf8ec;
  --ink: #3b1a12;
  --pasta: #f6d585;
  --tomato: #b5321c;
  --rule: #dccca9;
}

/* The background is the tablecloth. */
main {
  --stripe: rgb(255 255 255 / 0.055);
  background:
    radial-gradient(ellipse at 40% 45%, transparent 35%, rgb(0 0 0 / 0.4)),
    repeating-linear-gradient(0deg, var(--stripe) 0 44px, transparent 44px 88px),
    repeating-linear-gradient(90deg, var(--stripe) 0 44px, transparent 44px 88px),
    #1f4a3c;
  display: grid;
  grid-template:
    "plate ." 1fr
    "plate header" auto
    "plate order" auto
    "plate ." 1fr / min(100dvh, 100vw - 23.5rem) 21rem;
  column-gap: 1rem;
  justify-content: center;
  min-height: 100dvh;
  padding-inline-end: 1.5rem;
}

main > header { grid-area: header; display: grid; gap: 0.9rem; margin-bottom: 0.9rem }
main > header nav { display: flex; gap: 0.4rem }
main > header nav > :first-child { flex: 1 }

main > header nav button {
  min-width: 2.5rem;
  min-height: 2.5rem;
  background: rgb(0 0 0 / 0.3);
  color: var(--paper);
}

main > header nav button:hover { background: rgb(0 0 0 / 0.5) }

button:where(:not(.primary, .danger, .ghost, .plain, [role="menuitem"])) { background: #f1e4c3; color: var(--ink) }
button:where(:not(.primary, .danger, .ghost, .plain, [role="menuitem"]):enabled):hover { background: #ead6a4 }

dialog { padding-top: 0; scroll-padding-top: 4.5rem; background: var(--paper); color: var(--ink) }
dialog.confirm { padding-top: 1.4rem; overflow-wrap: anywhere }

/* A tile's tooltip lies over the next row of tiles, and mustn't take their clicks. */
[role="tooltip"] { pointer-events: none }

h1 {
  margin: 0;
  color: var(--pasta);
  font-size: 4rem;
  font-style: italic;
  font-weight: 700;
  line-height: 0.95;
  text-shadow: 0 3px 0 rgb(0 0 0 / 0.3);
}

h1 small { display: block; color: var(--paper); font-size: 0.42em; font-weight: 400 }

.setting { grid-area: plate; align-self: center; position: relative }

#plate { display: block; width: 100%; aspect-ratio: 1; touch-action: none; user-select: none }
#plate.can-grab { cursor: grab }
#plate.grabbing { cursor: grabbing }
#plate.draft { cursor: pointer; touch-action: manipulation }

/* The card beside the plate, at the table or in the kitchen. */
.paper {
  grid-area: order;
  display: grid;
  gap: 0.9rem;
  padding: 1.4rem;
  border-radius: 6px;
  background: var(--paper);
  color: var(--ink);
  outline: 1px solid var(--rule);
  outline-offset: -8px;
  box-shadow: 0 8px 24px rgb(0 0 0 / 0.35);
}

/* On a screen that is tall or narrow, the card goes under the plate. */
@media (max-aspect-ratio: 1 / 1), (max-width: 39.5rem) {
  main {
    grid-template: "header" auto "plate" auto "order" auto / min(100vw, max(100dvh - 17rem, 20rem));
    align-content: center;
    padding: 0.75rem 0;
  }

  main > header { margin: 0 0.75rem }
  .paper { margin-inline: 0.6rem }
}

@media (max-aspect-ratio: 1 / 1), (max-width: 39.5rem), (max-height: 38rem) {
  main > header { grid-template-columns: 1fr auto; align-items: center; gap: 0.4rem }
  h1 { font-size: 2.1rem }
  .paper { padding: 1.1rem }
}

/* The kitchen's card can be taller than a wide window, and the draft stays in sight beside it. */
@media (aspect-ratio > 1 / 1) and (width > 39.5rem) {
  .setting:has(.draft) { position: sticky; top: 0; bottom: 0 }
}
