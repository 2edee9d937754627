/* The map is as large as fits in the window, with the masthead above it and the foreman and the year below. */
.page {
  --map-width: max(36rem, (100dvh - 16.25rem) * 1180 / 790);
  max-width: calc(var(--map-width) + 25.5rem);
  margin-inline: auto;
  padding: 0 1rem 0.75rem;
}

.masthead { display: flex; flex-wrap: wrap; align-items: center; gap: 0.5rem; padding-block: 0.65rem }
.masthead hgroup { display: block; margin-right: auto }
.tools { display: flex; flex-wrap: wrap }
.tools button { padding-inline: 0.5rem }
h1 { margin: 0; font-size: 1.5rem; line-height: 1.1 }
.town-name { margin: 0; font-size: 0.85rem; color: var(--muted-foreground) }

.emblem {
  width: 1.9rem;
  aspect-ratio: 1;
  margin-inline: 0.4rem 0.6rem;
  border-radius: 4px;
  rotate: 45deg;
  forced-color-adjust: none;
  background:
    linear-gradient(var(--background) 0 0) center / 2px 100% no-repeat,
    linear-gradient(var(--background) 0 0) center / 100% 2px no-repeat,
    conic-gradient(var(--coral) 25%, var(--teal) 0 50%, var(--saffron) 0 75%, var(--cobalt) 0);
}

main {
  display: grid;
  grid-template: "board desk" auto "year desk" 1fr / minmax(0, 1fr) 22.5rem;
  gap: 0.6rem 1rem;
  align-items: start;
}

.board { grid-area: board; display: grid; grid-template-columns: minmax(0, 1fr); gap: 0.6rem }
.year { grid-area: year }
.desk { grid-area: desk; display: grid; grid-template-columns: minmax(0, 1fr); gap: 0.6rem }

/* Without their icons, the tools still fit on one line. */
@media (max-width: 73rem), (max-height: 48.75rem) { .tools :global(svg) { display: none } }

@media (max-width: 56rem) {
  .page { padding: 0 0.6rem 5rem }
  main { grid-template: "board" "desk" "year" / minmax(0, 1fr) }
}
