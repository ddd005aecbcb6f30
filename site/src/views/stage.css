.stage { display: flex; flex-direction: column; gap: 10px; outline: none }
.sheet { margin: 0; padding: 0 }
.sheet :global(.reply) { margin-top: 10px }

.watch { position: absolute; inset: 0; width: 100%; height: 100%; background: none; cursor: pointer; outline: none }
.watch:is(:hover, :focus-visible) { background: none; box-shadow: inset 0 0 0 4px var(--caption) }

.watch span {
  position: absolute;
  top: 20%;
  left: 50%;
  translate: -50%;
  rotate: -3deg;
  padding: 0.4em 0.8em;
  background: var(--ink);
  color: white;
  font: 700 4.6cqw var(--font-lettering);
  text-transform: uppercase;
  white-space: nowrap;
  opacity: 0;
  transition: opacity 0.15s;
}

.watch:is(:focus-visible, .only) span { opacity: 1 }
@media (hover: hover) { .watch:hover span { opacity: 1 } }

.narrator {
  position: sticky;
  bottom: calc(var(--warning-height) + 6px);
  z-index: 2;
  display: grid;
  grid-template: minmax(0, 1fr) / auto minmax(0, 1fr);
  grid-auto-flow: column;
  align-items: center;
  gap: 6px 16px;
  min-height: 68px;
  max-height: var(--tallest-narrator);
  padding: 8px 14px;
  border: 3px solid var(--ink);
  background: var(--caption);
}

/* The words only scroll if the browser's font is unusually large. */
.narrator > p { max-height: 100%; margin: 0; overflow-y: auto; line-height: 1.3 }
.moves { display: flex; gap: 8px }
.time { font-size: 1.7rem; font-style: italic }

/* The window's height is shared out, so that a panel that's scrolled to fits above the narrator.
   The narrator has enough for its longest speech, and no panel, at 4 by 3, outgrows the rest. */
@media screen {
  .stage {
    --tallest-narrator: 8.25rem;
    --below-panel: calc(var(--tallest-narrator) + var(--warning-height) + 10px);
    --widest-panel: max(180px, (100svh - var(--below-panel) - 4px) * 4 / 3 - 2px);
  }

  .sheet :global(:is(.frame, .reply)) { scroll-margin: 4px 0 var(--below-panel) }
  .sheet :global(.frame) { width: 100%; max-width: var(--widest-panel); margin-inline: auto }
  .sheet :global(.reply) { --face-width: min(96px, var(--widest-panel) / 4) }
}

@media (width < 860px) {
  .stage { --tallest-narrator: 11.25rem }
  .narrator { font-size: 0.95rem }
}

@media (width < 640px) {
  .stage { --tallest-narrator: 14rem }
  .narrator { grid-auto-flow: row }
  .narrator > :global(button), .moves { grid-column: 1 / -1 }
  .moves > button { flex: 1 }
  .time { font-size: 1.3rem }
}

/* In a low window the narrator is smaller, and has its buttons beside its words. */
@media (width >= 480px) and (height < 480px) {
  .stage { --tallest-narrator: 5.75rem }
  .narrator { grid-auto-flow: column; gap: 8px; min-height: 0; padding: 2px 8px; font-size: 0.875rem }
  .narrator > p { padding-block: 1px; line-height: 1.14 }
  .narrator > :global(button), .moves { grid-column: auto; margin-block: 3px 5px }
  .moves { flex-direction: column; gap: 6px }
  .narrator > :global(button), .moves > button { min-height: 34px; padding: 0 10px }
  .time { font-size: 1.1rem }
}
