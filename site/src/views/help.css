h2 { outline: none }
p { line-height: 1.35 }
.keys { display: block; columns: 2; column-gap: 2rem; font-size: 0.85rem }
.keys > :global(*) { break-inside: avoid }
