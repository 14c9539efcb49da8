<svg xmlns="http://www.w3.org/2000/svg" viewBox="0 0 32 32">
  <circle cx="16" cy="16" r="16" fill="#fdf8ec"/>
  <circle cx="16" cy="16" r="13" fill="#cb4626"/>
  <path d="M16 2v5a9 9 0 1 1-9 9h7" fill="none" stroke="#f6d585" stroke-width="3.5" stroke-linecap="round" stroke-linejoin="round"/>
  <circle cx="16" cy="16" r="4.5" fill="#542a13"/>
</svg>
