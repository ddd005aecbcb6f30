.stage { display: flex; flex-direction: column; gap: 10px; outline: none }
.sheet { margin: 0; padding: 0 }
.sheet :global(.reply) { margin-top: 10px }

.watch { position: absolute; inset: 0; width: 100%; height: 100%; background: none; cursor: pointer; outline: none }
.watch:is(:hover, :focus-visible) { background: none; box-shadow: inset 0 0 0 4px var(--caption) }

.watch span {
  position: absolute;
  top: 20%;
  left: 50%;
  translate: -50%;
  rotate: -3deg;
  padding: 0.4em 0.8em;
  background: var(--ink);
  color: white;
  font: 700 4.6cqw var(--font-lettering);
  text-transform: uppercase;
  white-space: nowrap;
  opacity: 0;
  transition: opacity 0.15s;
}

.watch:is(:focus-visible, .only) span { opacity: 1 }
@media (hover: hover) { .watch:hover span { opacity: 1 } }
