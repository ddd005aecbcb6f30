main { background: none }

header { display: flex; flex-wrap: wrap; align-items: center; gap: 4px 12px; margin-bottom: 10px }
h1 { margin: 0 auto 0 0; font-size: clamp(1.5rem, 4.5vw, 2.4rem); font-style: italic; font-weight: 700 }
h1 em { color: var(--red); text-shadow: 2px 2px var(--caption) }
.issue { font-style: italic }

@media print { header :global(button) { display: none } }
