/* This stays at the top of a dialog that scrolls, so that Close is always in reach. */
.title {
  position: sticky;
  top: 0;
  z-index: 1;
  display: flex;
  align-items: center;
  gap: 0.75rem;
  padding-block: 1.1rem 0.5rem;
  background: var(--paper);
}

h2 { flex: 1; margin: 0; font: 700 2rem / 1.1 var(--font-heading) }
p { margin: 0 }
