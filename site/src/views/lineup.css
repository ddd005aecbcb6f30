.lineup {
  display: grid;
  grid-template-columns: repeat(var(--lineup-columns, 6), minmax(0, 1fr));
  gap: 8px;
  margin: 0;
  padding: 0;
  list-style: none;
}

li {
  display: grid;
  grid-template-columns: 46px minmax(0, 1fr);
  align-items: center;
  gap: 2px;
  margin: 0;
  padding: 2px 5px 5px;
  border: 2px solid var(--ink);
  background: var(--card-paper);
}

p { margin: 0; line-height: 1.1 }
small { display: block; font-size: 0.75rem; font-style: italic; line-height: 1.1 }
select, .known { grid-column: span 2; width: 100%; height: 32px; min-height: 0; padding-block: 0; font: 0.8rem var(--font-lettering) }
select { padding-left: 6px }
.known { display: flex; align-items: center; justify-content: center; gap: 5px; font-weight: 700 }

.token {
  display: inline-grid;
  place-items: center;
  flex: none;
  width: 1.7em;
  height: 1.7em;
  border: 1.5px solid var(--ink);
  border-radius: 50%;
  color: var(--ink);
}

.token :global(svg) { width: 1.05em; height: 1.05em; stroke-width: 2.5 }
.sweetheart { background: #ffb3c7 }
.hunter { background: #ffa066 }
.snoop { background: #a9d8f5 }
.magpie { background: #c5e59a }
.heir { background: #ffdf4f }

@media (width < 860px) { .lineup { --lineup-columns: 3 } }
@media (width < 480px) { .lineup { --lineup-columns: 2 } }
