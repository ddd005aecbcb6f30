.notebook {
  padding: 0 12px 12px;
  border: 3px solid var(--ink);
  background: var(--card-paper);
  font-size: 0.9rem;
  line-height: 1.25;
}

h2 {
  margin: 0 -12px 8px;
  padding: 5px 12px;
  background: var(--ink);
  color: var(--card-paper);
  font: 700 0.78rem var(--font-lettering);
  letter-spacing: 0.1em;
  text-transform: uppercase;
}

h3 { margin: 0; font-size: 1rem; font-weight: 700; line-height: 1.2 }
p { margin: 0 }
ul { display: grid; gap: 10px; margin: 0 0 10px; padding: 0; list-style: none }
ul:empty { margin: 0 }

.duty { display: grid; grid-template-columns: 44px 1fr auto; gap: 1px 8px; align-items: center }
.duty :global(.emblem) { grid-row: span 2 }
.duty p { grid-column: span 2 }

.pips { display: flex; gap: 2px }
.pips i { width: 10px; height: 10px; border: 1.5px solid var(--ink); border-radius: 50% }
.traced { background: var(--red) }
.love_match .traced { background: var(--green) }

.words-left { float: right; color: var(--caption) }
.found-out { padding: 0 4px; background: var(--red); color: white; font-family: var(--font-lettering); font-size: 0.8rem }

.entry { display: flex; gap: 8px }
.notebook li > :is(.entry, .follow) { padding: 5px 6px; border: 2px solid transparent; animation: appear 0.4s 0.8s backwards }

.notebook li > .follow {
  position: relative;
  display: flex;
  justify-content: space-between;
  align-items: start;
  gap: 4px;
  width: 100%;
  border-color: var(--ink);
  background: white;
  box-shadow: 2px 2px var(--ink);
  cursor: pointer;
}

.notebook li > .follow:hover { background: var(--caption) }
.follow > :global(svg) { flex: none; color: var(--blue) }

.hint, .deduction { color: #5d5157 }
.hint { font-style: italic }
.love-note { margin-top: 4px; padding: 4px 8px; rotate: -1deg; background: #fcdfe4; font-style: italic }

/* Beside the comic, the notebook takes the comic's height and scrolls. */
@media (width >= 1100px) { .notebook { contain: size; overflow-y: auto; scrollbar-width: thin } }
