.frame { container-type: inline-size; border-radius: 14px; overflow: hidden; box-shadow: 0 1px 0 #0001, 0 6px 22px #4a36182b }

/* Otherwise the browser scrolls the page to follow the map when that moves in its frame. */
.frame { overflow-anchor: none }

/* Only the zoom buttons that work are shown, so that they cover no street. */
.frame :global(:has(> button)) { flex-direction: row-reverse }
.frame :global(button:is(:disabled, [aria-disabled="true"]):not(:focus)) { display: none }
