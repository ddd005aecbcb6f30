.stage { display: flex; flex-direction: column; gap: 10px; outline: none }
.sheet { margin: 0; padding: 0 }
.sheet :global(.reply) { margin-top: 10px }

.watch { position: absolute; inset: 0; width: 100%; height: 100%; background: none; cursor: pointer; outline: none }
.watch:is(:hover, :focus-visible) { background: none; box-shadow: inset 0 0 0 4px var(--caption) }

.watch span {
  position: absolute;
  top: 20%;
  left: 50%;
  translate: -50%;
  rotate: -3deg;
  padding: 0.4em 0.8em;
  background: var(--ink);
  color: white;
  font: 700 4.6cqw var(--font-lettering);
  text-transform: uppercase;
  white-space: nowrap;
  opacity: 0;
  transition: opacity 0.15s;
}

.watch:is(:focus-visible, .only) span { opacity: 1 }
@media (hover: hover) { .watch:hover span { opacity: 1 } }

.narrator {
  position: sticky;
  bottom: 6px;
  z-index: 2;
  display: flex;
  align-items: center;
  gap: 6px 16px;
  min-height: 68px;
  padding: 8px 14px;
  border: 3px solid var(--ink);
  background: var(--caption);
}

.narrator > p { flex: 1; margin: 0; line-height: 1.3 }
.moves { display: flex; gap: 8px }
.time { font-size: 1.7rem; font-style: italic }

/* Scrolling to a panel leaves room below it for the narrator. */
.sheet :global(:is(.frame, .reply)) { scroll-margin: 8px 0 8rem }

/* Beside a mark the narrator is brief, and more room would push the panel out of a low window. */
.sheet :global(.frame.marked) { scroll-margin-bottom: 8rem }

@media (width < 860px) {
  .sheet :global(:is(.frame, .reply)) { scroll-margin-bottom: 10rem }
  .narrator { font-size: 0.95rem }
}

@media (width < 640px) {
  .sheet :global(.frame) { scroll-margin-bottom: 14rem }

  /* In a low window, the room of an apology leaves only what's spare after its own height. */
  .sheet :global(.frame):has(.only) { scroll-margin-bottom: min(14rem, 100dvh - 37.5vw - 8px) }
  .narrator { flex-wrap: wrap }
  .narrator > :global(button), .moves { width: 100% }
  .moves > button { flex: 1 }
  .time { font-size: 1.3rem }
}
