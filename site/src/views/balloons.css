/* A balloon grows upward until it meets the strip that has the room's name, and then downward. */
.balloon {
  --foot: 24cqw;
  --slide: -50%;
  position: absolute;
  z-index: 1;
  top: var(--foot);
  left: var(--speaker);
  translate: var(--slide) max(-100%, var(--room-name-height) + 1px - var(--foot));
  width: max-content;
  max-width: min(64%, 2 * (99% - var(--speaker)), 2 * (var(--speaker) - 1%));
  margin: 0;
  padding: 0.4em 0.65em;
  border: 2px solid var(--ink);
  border-radius: 1.2em;
  background: white;
  font-size: 4cqw;
  text-align: center;
}

.balloon::after {
  content: "";
  position: absolute;
  top: 100%;
  left: 50%;
  width: 0.8em;
  height: 0.8em;
  border: solid var(--ink);
  border-width: 0 2px 2px 0;
  background: linear-gradient(135deg, transparent 42%, white 42%);
  transform: translate(-50%, -42%) scaleY(1.5) rotate(45deg);
}

.leftward { left: calc(var(--speaker) + 5.75%); --slide: -100%; max-width: calc(var(--speaker) + 4.5%) }
.leftward::after { left: calc(100% - 5.25cqw) }
.rightward { left: calc(var(--speaker) - 5.75%); --slide: 0%; max-width: calc(104.5% - var(--speaker)) }
.rightward::after { left: 5.25cqw }

/* In a small panel the outline takes more of the room, so the padding gives it back. */
@container (width < 220px) { .balloon { padding-inline: 0.45em } }

:global(.live) .balloon { animation: pop 0.25s 0.1s backwards }
:global(.live) .rightward { animation-delay: 0.5s }
