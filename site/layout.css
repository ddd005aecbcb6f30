/* How the window is shared out. All that decides the size of a panel is here, and so is the
   narrator, whose height the panels have to leave room for. */

/* The page grows with the window's height, so that the whole house stays in view. */
main {
  --warning-height: 0px;
  --frame-border: 3px;
  max-width: max(1280px, 160vh);
  margin: 0 auto;
  padding: 10px 20px calc(16px + var(--warning-height));
}

/* The page and the narrator keep above the warning at the window's foot. */
main:has(> .unsaved) { --warning-height: 3rem }

/* The notebook is below the comic, or beside it in a wide window. */
.desk { display: grid; grid-template-columns: minmax(0, 1fr); gap: 16px }

@media (width >= 1100px) { .desk { grid-template-columns: minmax(0, 1fr) 330px } }
@media (width < 640px) { main { padding-inline: 10px } }

/* ---- How many panels go across ----
   No two of the rules for --across apply at once. A page in play is .live, and is also .watching
   once its look has been made. */

.comic-page {
  display: grid;
  grid-template-columns: repeat(var(--across), minmax(0, var(--widest-panel, 1fr)));
  justify-content: center;
  gap: 10px;
}

@media print, (width >= 640px) { .comic-page { --across: 3 } }

@media screen and (480px <= width < 640px) {
  .live:not(.watching) { --across: 2 }
  .live.watching, .reprint .comic-page { --across: 3 }
}

/* A third of a phone's width is too small for a panel's labels, and a marked one gets all of it. */
@media screen and (width < 480px) {
  .comic-page { --across: 2 }
  .watching .marked { grid-column: 1 / -1; order: -1 }
}

/* In a narrow window, a panel with balloons has a row to itself, and comes before the others. */
@media screen and (width < 640px) {
  .comic-page { gap: 6px }
  .watching [data-light="watched"] { grid-column: 1 / -1; order: -2 }
  .reprint figure:not(.deserted) { grid-column: 1 / -1 }
  .reprint .deserted { order: 1 }
}

/* Each page of the final comic is a sheet with a margin. */
.reprint { padding: clamp(8px, 1.6vw, 20px) }

/* A page with a word is taller, so it's drawn smaller to fit paper on its side. */
@media print { .reprint .comic-page:has(.reply) { max-width: 720px; margin-inline: auto } }

/* ---- How large a panel in play can be ----
   One that's scrolled to has to fit above the narrator. So from the top, the window's height goes
   to the watched panel's ring, the panel, the ring again, the narrator, a gap and any warning. */

.stage {
  --ring-width: 4px;
  --below-narrator: calc(6px + var(--warning-height));
}

@media screen {
  .stage {
    --below-panel: calc(var(--ring-width) + var(--tallest-narrator) + var(--below-narrator));
    --tallest-panel: calc(100svh - var(--ring-width) - var(--below-panel));

    /* A picture is 4 by 3, and has the frame's border on each side. */
    --tallest-picture: calc(var(--tallest-panel) - 2 * var(--frame-border));
    --width-that-fits: calc(var(--tallest-picture) * 4 / 3 + 2 * var(--frame-border));

    /* The lowest window that the game is meant for leaves 187px. One that's lower still has to be
       scrolled, since the labels wouldn't fit a much smaller panel. */
    --widest-panel: max(180px, var(--width-that-fits));
  }

  .stage :is(.frame, .reply) { scroll-margin: var(--ring-width) 0 var(--below-panel) }
  .stage .frame { width: 100%; max-width: var(--widest-panel); margin-inline: auto }
  .stage .reply { --face-width: min(96px, var(--widest-panel) / 4) }
}

/* ---- The narrator ----
   In each window, --tallest-narrator is enough for its longest speech. */

@media screen { .stage { --tallest-narrator: 8.25rem } }

.narrator {
  position: sticky;
  bottom: var(--below-narrator);
  z-index: 2;
  display: grid;
  grid-template: minmax(0, 1fr) / auto minmax(0, 1fr);
  grid-auto-flow: column;
  align-items: center;
  gap: 6px 16px;
  min-height: 68px;
  max-height: var(--tallest-narrator);
  padding: 8px 14px;
  border: 3px solid var(--ink);
  background: var(--caption);
}

/* The words only scroll if the browser's font is unusually large. */
.narrator > p { max-height: 100%; margin: 0; overflow-y: auto; line-height: 1.3 }
.moves { display: flex; gap: 8px }
.time { font-size: 1.7rem; font-style: italic }

@media (width < 860px) {
  .stage { --tallest-narrator: 11.25rem }
  .narrator { font-size: 0.95rem }
}

@media (width < 640px) {
  .stage { --tallest-narrator: 14rem }
  .narrator { grid-auto-flow: row }
  .narrator > button, .moves { grid-column: 1 / -1 }
  .moves > button { flex: 1 }
  .time { font-size: 1.3rem }
}

/* In a low window the warning and the narrator are smaller, and its buttons are beside its words. */
@media (width >= 480px) and (height < 480px) {
  main:has(> .unsaved) { --warning-height: 2rem }
  .stage { --tallest-narrator: 5.75rem }
  .narrator { grid-auto-flow: column; gap: 8px; min-height: 0; padding: 2px 8px; font-size: 0.875rem }
  .narrator > p { padding-block: 1px; line-height: 1.14 }
  .narrator > button, .moves { grid-column: auto; margin-block: 3px 5px }
  .moves { flex-direction: column; gap: 6px }
  .narrator > button, .moves > button { min-height: 34px; padding: 0 10px }
  .time { font-size: 1.1rem }
}
