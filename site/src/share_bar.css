.bar { position: relative }
.pieces { display: flex; height: var(--bar-height, 2.75rem); overflow: hidden; border-radius: 6px; print-color-adjust: exact }
.piece { position: relative; flex: none; background: var(--tone) }

/* The divider shrinks with its piece, so that a run of tiny shares keeps its color. */
.piece + .piece::before { content: ""; position: absolute; inset-block: 0; width: min(1.5px, 25%); background: var(--background) }

.threshold { position: absolute; inset-block: -5px; width: 2px; margin-left: -1px; background: var(--foreground); outline: 1px solid var(--card); pointer-events: none; print-color-adjust: exact }
.threshold::before { content: ""; position: absolute; top: -4px; left: -4px; border: 5px solid transparent; border-top: 6px solid var(--foreground) }
