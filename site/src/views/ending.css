.verdict {
  padding: clamp(12px, 2vw, 24px);
  border: 3px solid var(--ink);
  background: repeating-conic-gradient(at 50% 12%, var(--caption) 0 6deg, #ffefb5 0 12deg);
  outline: none;
  text-align: center;

  /* The verdict takes the focus at midnight. With a whole window to spare above it, any scroll to
     it goes to the top of the page, and shows the title too. */
  scroll-margin-top: 100vh;
}

h2 { margin: 0; font-size: clamp(1.8rem, 5vw, 3rem); font-style: italic; font-weight: 700; line-height: 1.15 }
p { margin: 0 }
hgroup { display: block; margin-top: 30px; text-align: center }

.stars { display: flex; justify-content: center; gap: 4px }
.stars :global(svg) { width: 46px; height: 46px; fill: var(--card-paper); stroke-width: 1.4 }
.earned :global(svg) { fill: #f5a21b; animation: pop 0.5s backwards }

.outcomes { display: grid; grid-template-columns: repeat(4, minmax(0, 1fr)); gap: 14px; margin: 18px 0 }

.outcome {
  --tone: var(--red);
  display: flex;
  flex-direction: column;
  gap: 8px;
  padding-bottom: 10px;
  border: 3px solid var(--ink);
  background: var(--card-paper);
}

.won { --tone: var(--green) }
h3 { display: flex; justify-content: space-between; gap: 6px; margin: 0; padding: 7px 10px; background: var(--tone); color: white; font: 700 0.9rem var(--font-lettering) }
.grade { letter-spacing: 0.06em; text-transform: uppercase }

.culprits { display: flex; justify-content: center; gap: 8px }
.culprits > div { width: 108px }
.culprits b { display: flex; justify-content: center; align-items: center; gap: 4px; font-size: 0.95rem }
.guess { display: block; font-size: 0.82rem; font-style: italic; line-height: 1.2 }
.story { flex: 1; padding: 0 12px; line-height: 1.3 }
.steps { color: var(--tone); font: 700 0.8rem var(--font-lettering) }

.actions { display: flex; flex-wrap: wrap; justify-content: center; gap: 10px }

@media (width < 1100px) { .outcomes { grid-template-columns: repeat(2, minmax(0, 1fr)) } }
@media (width < 560px) { .outcomes { grid-template-columns: minmax(0, 1fr) } }
@media print { .actions { display: none } }
@media print and (width >= 900px) { .outcomes { grid-template-columns: repeat(4, minmax(0, 1fr)) } }
