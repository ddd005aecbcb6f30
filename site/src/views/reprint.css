.reprint {
  margin-top: 22px;
  background: var(--card-paper);
  box-shadow: 0 0 0 1px #2a202633, 5px 5px #2a202622;
  break-inside: avoid;
}

h3 { display: flex; justify-content: space-between; align-items: baseline; margin: 0 0 10px; font-size: 1.7rem; font-style: italic; font-weight: 700 }
h3 small { font-size: 0.9rem; font-weight: 400 }

figure { margin: 0 }
.deserted :global(.scenery) { opacity: 0.6 }

figcaption { margin: 0; color: var(--ink); font-size: 0.95rem; line-height: 1.25 }
figcaption p { display: flex; align-items: center; gap: 2px 8px; margin: 0; padding: 5px 8px; border: 3px solid var(--ink); border-top: 0 }

/* A link to a caption puts it over halfway down the window, so that its panel shows above it. */
.step { background: var(--caption); scroll-margin-top: 60vh }
.step.love_match { background: #fcdfe4 }
.step small { max-width: 5em; font-size: 0.72rem; font-style: italic; line-height: 1; text-align: right }
figure:has(:target) :global(.frame) { box-shadow: 0 0 0 5px var(--red) }
.deed { flex: 1 }
.foiled { background: var(--ink); color: white }
.sources { flex-wrap: wrap; font-style: italic }
figcaption :global(.reply) { --face-width: 22%; border-top: 0; font-size: 0.9em }

.stamp {
  position: absolute;
  inset: 0 0 auto auto;
  padding: 0.35em 0.6em;
  background: var(--red);
  color: white;
  font-size: 3.6cqw;
  text-transform: uppercase;
}

@media print {
  figcaption { font-size: 0.7rem }
  figcaption :global(.reply) { --face-width: 15% }
}
