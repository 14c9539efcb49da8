.bill {
  position: absolute;
  top: 50%;
  left: 50%;
  translate: -50% -50%;
  rotate: -2deg;
  display: grid;
  justify-items: center;
  gap: 0.5rem;
  width: 17.5rem;
  padding: 1.4rem 1rem;
  border-radius: 6px;
  background: var(--paper);
  color: var(--ink);
  text-align: center;
  outline: 1px solid var(--rule);
  outline-offset: -8px;
  box-shadow: 0 10px 40px rgb(0 0 0 / 0.5);
}

h2 { margin: 0; font: italic 700 2rem / 1.1 var(--font-heading) }
p { margin: 0 0 0.4rem }
button { min-height: 2.75rem }
.rating :global(svg) { width: 2.6rem; height: 2.6rem; stroke-width: 1.3 }

@media (prefers-reduced-motion: no-preference) {
  .bill { animation: lay-down 0.35s cubic-bezier(0.3, 1.5, 0.6, 1) }
}

@keyframes lay-down {
  from { scale: 0.6; rotate: 10deg; opacity: 0 }
}
