/* "Entered as" follows its figure if there's room, and only then has a comma. The comma hangs in the
   gap between the two, so it's clipped if "entered as" starts a line.

   To give it a line of its own in any case, a screen sets `--entered-as: block; --comma: none`. */
.figures { overflow-x: clip; overflow-wrap: anywhere; white-space: normal }
.figures > :global(:has(+ .entered-as)) { margin-inline-end: 0.5rem }
.entered-as { display: var(--entered-as, inline-block) }
.comma { display: var(--comma, inline-block); width: 0.5rem; margin-inline-start: -0.5rem; white-space: pre }
