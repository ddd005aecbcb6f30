/* The page grows with the window's height, so that the whole house stays in view. */
main { max-width: max(1280px, 160vh); margin: 0 auto; padding: 10px 20px calc(16px + var(--warning-height)); background: none }

header { display: flex; flex-wrap: wrap; align-items: center; gap: 4px 12px; margin-bottom: 10px }
h1 { margin: 0 auto 0 0; font-size: clamp(1.5rem, 4.5vw, 2.4rem); font-style: italic; font-weight: 700 }
h1 em { color: var(--red); text-shadow: 2px 2px var(--caption) }
.issue { font-style: italic }

.desk { display: grid; grid-template-columns: minmax(0, 1fr); gap: 16px }

/* The page and the narrator keep above the warning at the window's foot. */
main { --warning-height: 0px }
main:has(> :global(.unsaved)) { --warning-height: 3rem }

@media (width >= 480px) and (height < 480px) { main:has(> :global(.unsaved)) { --warning-height: 2rem } }
@media (width >= 1100px) { .desk { grid-template-columns: minmax(0, 1fr) 330px } }
@media print { header :global(button) { display: none } }
@media (width < 640px) { main { padding-inline: 10px } }
