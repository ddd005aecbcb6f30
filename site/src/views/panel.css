.frame {
  --room-name-size: max(9px, 3.8cqw);
  --room-name-height: calc(1.6 * var(--room-name-size) + 2px);
  position: relative;
  container-type: inline-size;
  overflow: hidden;
  border: var(--frame-border) solid var(--ink);
  background: #e4e1dc;
  font-family: var(--font-lettering);
  font-weight: 700;
  line-height: 1.1;
}

.frame[data-light="hidden"] { border-color: #8d888a }

.room-name {
  position: absolute;
  inset: 0 auto auto 0;
  height: var(--room-name-height);
  padding: 0.25em 0.6em;
  border: solid var(--ink);
  border-width: 0 2px 2px 0;
  background: var(--caption);
  font-size: var(--room-name-size);
  letter-spacing: 0.05em;
  text-transform: uppercase;
  white-space: nowrap;
}

.name-tag {
  position: absolute;
  bottom: 1.2%;
  translate: -50%;
  padding: 0.1em 0.25em;
  border-radius: 3px;
  background: var(--card-paper);
  font-size: 3.6cqw;
  transition: left 0.8s;
}

.name-tag.crowded { font-size: 3cqw }
[data-light="open"] .name-tag { animation: appear 0.3s 0.7s backwards }
[data-light="hidden"] :is(.room-name, .name-tag) { background: #e4e1dc; color: #555; border-color: #8d888a }

/* The chair's ring passes behind the first name of a crowd. */
[data-light="watched"] .name-tag { z-index: 1 }

.nook { margin-left: 0.3em; color: var(--red) }
.nook :global(svg) { fill: currentColor }

.eyes {
  position: absolute;
  inset: 0 0 auto auto;
  display: flex;
  gap: 0.15em;
  padding: 0.2em 0.4em;
  background: var(--ink);
  color: white;
  font-size: max(10px, 4.4cqw);
}

:is(.nook, .eyes) :global(svg) { width: 1.1em; height: 1.1em }

.name-tag :global(.token) { position: absolute; bottom: 105%; left: 50%; translate: -50%; font-size: max(1em, 9px) }

.meanwhile {
  position: absolute;
  top: 21%;
  left: 51%;
  translate: -50%;
  rotate: -3deg;
  padding: 0.2em 0.6em;
  background: #f1efec;
  color: #5f5a5c;
  font: italic 700 5.4cqw var(--font-heading);
  animation: appear 0.6s 0.5s backwards;
}

/* In a small panel, the names take turns to be high and low, so that they can stay legible. */
@container (width < 260px) {
  .name-tag, .name-tag.crowded { font-size: clamp(7px, 4.8cqw, 10.6px) }
  .name-tag:nth-child(even of .name-tag) { bottom: calc(1.2% + 1.3em + 1px) }

  /* Among four or more, a low name's badge goes above the high names on each side of it. */
  .frame:has(> :nth-child(4 of .name-tag)) .name-tag:nth-child(odd of .name-tag) :global(.token) { bottom: calc(205% + 1px) }

  /* The first badge in a crowd then has to step aside for the chair's numbers. */
  [data-light="watched"] .crowded:nth-child(1 of .name-tag) :global(.token) { margin-left: 2.8cqw }
}

/* Three eyes in a row would reach the end of the room's name. */
@container (width < 170px) { .eyes { flex-direction: column; padding-inline: 0.25em } }
