@import "stet/look";
@import "./layout.css";

@palette { color: #b8322a; gray: warm }

:root {
  --ink: #2a2026;
  --paper: #f7efdc;
  --card-paper: #fffaf0;
  --caption: #ffe58a;
  --red: #b8322a;
  --green: #27704a;
  --blue: #1c55b5;
  --radius: 3px;
  --font-sans: Georgia, "Liberation Serif", serif;
  --font-heading: Georgia, "Liberation Serif", serif;
  --font-lettering: "Trebuchet MS", "Liberation Sans", sans-serif;
  --font-size: 1.0625rem;
}

html {
  background: radial-gradient(#2a202612 1px, transparent 1.3px) 0 0 / 7px 7px var(--paper);
  color: var(--ink);
  print-color-adjust: exact;
}

button:not(.plain, .ghost, [role="tab"]) {
  border: 2px solid var(--ink);
  box-shadow: 2px 2px var(--ink);
  font: 700 0.9rem var(--font-lettering);
}

button:not(.plain, .ghost, .primary, [role="tab"]) { background: var(--card-paper); color: var(--ink) }
button:not(.plain, .ghost, .primary, [role="tab"]):hover { background: white }

dialog { width: min(40rem, 100vw - 20px); max-width: none; border: 3px solid var(--ink); background: var(--paper); box-shadow: 6px 6px var(--ink) }
dialog h2 { font-size: 1.7rem; font-style: italic; font-weight: 700 }
dialog p:where(:not(#notices p)) { color: var(--ink) }
.midnight { --lineup-columns: 3 }

/* Every drawing is outlined with the same pen. */
.ink { fill: none; stroke: var(--ink); stroke-width: 2; stroke-linecap: round; stroke-linejoin: round }
.ink .fine { stroke-width: 1.3 }
.ink .faint { stroke-width: 1.2; stroke-opacity: 0.25 }
.ink text { fill: var(--ink); stroke: none; font-family: var(--font-lettering); font-weight: 700; text-anchor: middle }
.emblem { border-radius: 50%; background: #c9dcd6 }

.picture { display: block; width: 100%; transition: filter 0.6s, opacity 0.6s }
.scenery { transition: opacity 0.6s }
[data-light="hidden"] .picture { filter: grayscale(1); opacity: 0.75 }
[data-light="hidden"] .scenery { opacity: 0.4 }
.live [data-light="watched"] { box-shadow: 0 0 0 var(--ring-width) var(--red) }
.live .frame.marked { border-color: white; outline: 5px dashed var(--blue); outline-offset: -3px }

/* Guests walk in from the side that they came from. They freeze as soon as they're watched. */
[data-light="open"] .actor { transition: translate 0.8s }
[data-light="open"] .actor:not(.stayed) { animation: walk-in 0.9s ease-out }
[data-light="open"] .gait { animation: sway 1.7s ease-in-out infinite alternate }
[data-light="open"] .actor:nth-child(odd) .gait { animation-duration: 1.3s; animation-direction: alternate-reverse }
.from_left { --doorway: -340px }
.from_right { --doorway: 340px }

.live .steam { animation: steam 1.8s ease-out infinite }
.still * { animation: none !important; transition: none !important }

@keyframes steam { to { translate: 0 -6px; opacity: 0.2 } }
@keyframes walk-in { from { transform: translateX(var(--doorway)) } }
@keyframes sway { from { rotate: -1.5deg } to { rotate: 1.5deg } }
@keyframes pop { from { opacity: 0; scale: 0.6 } 70% { scale: 1.08 } }
@keyframes appear { from { opacity: 0 } }

@media (prefers-reduced-motion: reduce) {
  *, ::before, ::after, ::backdrop { animation: none !important; transition: none !important }
}
