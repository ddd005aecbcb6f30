.frame {
  position: relative;
  container-type: inline-size;
  overflow: hidden;
  border: 3px solid var(--ink);
  background: #e4e1dc;
  font-family: var(--font-lettering);
  font-weight: 700;
  line-height: 1.1;
}

.frame[data-light="hidden"] { border-color: #8d888a }

.room-name {
  position: absolute;
  inset: 0 auto auto 0;
  padding: 0.25em 0.6em;
  border: solid var(--ink);
  border-width: 0 2px 2px 0;
  background: var(--caption);
  font-size: max(9px, 3.8cqw);
  letter-spacing: 0.05em;
  text-transform: uppercase;
}

.name-tag {
  position: absolute;
  bottom: 1.2%;
  translate: -50%;
  padding: 0.1em 0.25em;
  border-radius: 3px;
  background: var(--card-paper);
  font-size: 3.6cqw;
  transition: left 0.8s;
}

.name-tag.crowded { font-size: 3cqw }
[data-light="open"] .name-tag { animation: appear 0.3s 0.7s backwards }
[data-light="hidden"] :is(.room-name, .name-tag) { background: #e4e1dc; color: #555; border-color: #8d888a }
