@import "stet/look";

@palette { color: #b8322a; gray: warm }

:root {
  --ink: #2a2026;
  --paper: #f7efdc;
  --card-paper: #fffaf0;
  --caption: #ffe58a;
  --red: #b8322a;
  --green: #27704a;
  --radius: 3px;
  --font-sans: Georgia, "Liberation Serif", serif;
  --font-heading: Georgia, "Liberation Serif", serif;
  --font-lettering: "Trebuchet MS", "Liberation Sans", sans-serif;
  --font-size: 1.0625rem;
}

body { background: var(--paper); color: var(--ink) }

/* Every drawing is outlined with the same pen. */
.ink { fill: none; stroke: var(--ink); stroke-width: 2; stroke-linecap: round; stroke-linejoin: round }
.ink .fine { stroke-width: 1.3 }
.ink .faint { stroke-width: 1.2; stroke-opacity: 0.25 }
.ink text { fill: var(--ink); stroke: none; font-family: var(--font-lettering); font-weight: 700; text-anchor: middle }

.comic-page { display: grid; grid-template-columns: repeat(3, minmax(0, 1fr)); gap: 10px }
