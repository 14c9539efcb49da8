/* It's as tall for a seat as for a place, so that the rest of the card stays still. */
.pantry { display: grid; align-content: center; gap: 0.3rem; height: 10.8rem; outline: none }
.shelf { display: grid; grid-template-columns: repeat(5, minmax(0, 1fr)); gap: 0.15rem }
.meatballs { grid-template-columns: repeat(8, minmax(0, 1fr)); column-gap: 0 }

button { display: grid; place-items: center; height: 2.55rem; border-radius: 8px; font-size: 0.85rem }
button:hover, button[aria-pressed="true"] { background: #f1e4c3 }
button[aria-pressed="true"] { box-shadow: inset 0 0 0 2px var(--ink) }
canvas { width: 100%; max-width: 2.4rem }

.seats button { height: auto; padding-block: 0.4rem }
.seats canvas { max-width: 4rem }
