.ring {
  position: absolute;
  width: 19%;
  height: 24%;
  border: 3px solid var(--red);
  border-radius: 52% 48% 55% 45% / 46% 56% 44% 54%;
  box-shadow: 0 0 0 1.5px white, inset 0 0 0 1.5px white;
  font-size: 4cqw;
}

/* The numbers go three to a row, at any size. */
.ring > div { position: absolute; inset: -0.7em calc(50% - 2.2em) auto; display: flex; flex-wrap: wrap; justify-content: center }

.love_match { left: 0.6%; top: 42% }
.bad_match { left: 1%; top: 70%; height: 29% }
.snooping { right: 1%; top: 57% }
.swapping { right: 0.6%; top: 31%; height: 22% }
.love_match > div { bottom: -3px; align-content: space-between }
.snooping > div, .swapping > div { inset-block: 86% auto }
.snooping > div { justify-content: end }

.left-here {
  position: absolute;
  inset: 0 0 auto auto;
  display: flex;
  padding: 0.2em;
  border-radius: 0 0 0 0.9em;
  background: var(--blue);
  font-size: max(13px, 6cqw);
}

.trace-number {
  display: inline-grid;
  place-items: center;
  flex: none;
  width: 1.4em;
  height: 1.4em;
  border-radius: 50%;
  background: var(--red);
  box-shadow: 0 0 0 1px white;
  color: white;
  font: 700 1em / 1 var(--font-lettering);
}

:global(.live) .ring { animation: pop 0.35s 0.8s backwards }
