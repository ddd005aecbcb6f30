.timeline { display: grid; grid-template-columns: repeat(12, minmax(0, 1fr)); gap: 2px; margin: 0; border: 0; box-shadow: none }

.timeline :global([role="tab"]) {
  display: flex;
  flex-wrap: wrap;
  justify-content: center;
  gap: 2px 5px;
  height: auto;
  min-height: 30px;
  margin: 0;
  padding: 3px 0;
  border: 2px solid transparent;
  box-shadow: none;
  color: var(--ink);
  font: 700 clamp(0.6rem, 2vw, 0.8rem) var(--font-lettering);
}

.timeline :global([aria-selected="true"]) { border-color: var(--ink); background: var(--caption) }

.map { display: grid; grid-template-columns: repeat(3, 6px); gap: 1px }
.map i { height: 5px; background: #bdb4a6 }
.map .seen { background: var(--red) }
