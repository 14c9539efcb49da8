.dish {
  display: grid;
  justify-items: center;
  align-content: start;
  gap: 0.15rem;
  padding: 0.2rem 0.2rem 0.6rem;
  border-radius: var(--radius);
  text-align: center;
}

.dish:hover, .dish[aria-current="true"] { background: #f5e7c4 }
.dish canvas { width: 100%; max-width: 7.5rem; transition: rotate 0.25s }
.dish:hover canvas { rotate: 12deg }
.name { font-size: 0.85rem; font-weight: 600; white-space: pre-wrap; overflow-wrap: anywhere }
.kept { color: var(--tomato); font: italic 700 0.9rem var(--font-heading) }
