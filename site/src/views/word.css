h2 { outline: none }

fieldset { display: grid; gap: 6px; min-width: 0; margin: 10px 0; padding: 0; border: 0 }
legend { margin-bottom: 4px; padding: 0; font-weight: 700 }
.guests { grid-template-columns: repeat(auto-fill, minmax(5.2rem, 1fr)) }

label { display: flex; align-items: center; gap: 8px; margin: 0; padding: 5px 8px; border: 2px solid var(--ink); background: var(--card-paper); font-size: 0.9rem; font-weight: 400; line-height: 1.25; cursor: pointer }
label:has(:checked) { background: var(--caption); box-shadow: 0 0 0 2px var(--red) }
input { flex: none; margin: 0 }

.guests label { position: relative; flex-direction: column; gap: 0; padding-inline: 2px }
.guests input { position: absolute; top: 5px; left: 5px }
.guests :global(.portrait) { width: 64px }
.guests :global(.token) { position: absolute; top: 3px; right: 3px; font-size: 0.75rem }

.stakes { font-size: 0.9rem; line-height: 1.3 }

.reply {
  --rays: #e3f1e2;
  display: grid;
  grid-template-columns: var(--face-width, 96px) minmax(0, 1fr);
  align-items: center;
  column-gap: 14px;
  border: 3px solid var(--ink);
  background: repeating-conic-gradient(at calc(var(--face-width, 96px) / 2) 35%, var(--rays) 0 8deg, var(--card-paper) 0 16deg);
  outline: none;
  line-height: 1.25;
}

.offended { --rays: #fbd9cf }

.speech {
  position: relative;
  justify-self: start;
  margin: 6px 8px 6px 0;
  padding: 0.5em 0.8em;
  border: 2px solid var(--ink);
  border-radius: 1.2em;
  background: white;
  font: 700 1em / 1.15 var(--font-lettering);
}

.speech::before {
  content: "";
  position: absolute;
  top: 50%;
  right: 100%;
  width: 0.7em;
  height: 0.7em;
  border: solid var(--ink);
  border-width: 0 0 2px 2px;
  background: linear-gradient(225deg, transparent 42%, white 42%);
  transform: translate(42%, -50%) scaleX(1.5) rotate(45deg);
}

.upshot { grid-column: 1 / -1; margin: 0; padding: 5px 8px; border-top: 2px solid var(--ink); background: var(--card-paper) }
