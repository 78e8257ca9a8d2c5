.in-line {
  display: flex;
  flex: 1;
  align-items: center;
  gap: calc(0.8 * var(--mm));
  height: calc(8 * var(--mm));
}

.blank {
  flex: 1 0 calc(5.5 * var(--mm));
  box-sizing: border-box;
  max-width: calc(10 * var(--mm));
  height: 100%;
  border: thin solid #555;
  border-radius: calc(1.2 * var(--mm));
}

.in-line:has(.fraction, .ten-frame) { height: calc(11 * var(--mm)) }

.fraction { display: grid; text-align: center; line-height: 1.1 }
.fraction > :last-child { padding-inline: 0.15em; border-top: thin solid }

/* The digits line up on the right, under a gap that's left for what's carried. */
.stacked {
  display: grid;
  grid-template-columns: auto 1fr;
  min-width: calc(10 * var(--mm));
  column-gap: var(--mm);
  margin-top: calc(2.5 * var(--mm));
  border-bottom: calc(0.35 * var(--mm)) solid;
  font-size: 1.15em;
  font-kerning: none;
  font-variant-numeric: tabular-nums;
  text-align: end;
}

.stacked .top { grid-column: span 2 }

.ten-frame { flex: none; width: calc(24 * var(--mm)); height: auto; margin-inline-end: var(--mm) }
.ten-frame path { fill: none; stroke: #777; stroke-width: 0.5 }
