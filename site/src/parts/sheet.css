.sheet {
  container-type: inline-size;
  aspect-ratio: var(--paper-width) / var(--paper-height);
  background: #fff;
  box-shadow: var(--paper-shadow);
}

.printed-area {
  --mm: calc(100cqw / var(--paper-width));
  display: flex;
  align-items: start;
  width: calc(190 * var(--mm));
  margin-inline: auto;
  padding-top: calc(10 * var(--mm));
}

/* The lines to cut along are drawn over the slips, so that they take up no room. */
.cutout, .keys { position: relative }

.cutout::after, .keys::after {
  content: "";
  position: absolute;
  z-index: 1;
  inset: 0 -1px -1px 0;
  border: 1px solid #999;
}

.cutout::after { border-style: dashed }
.keys + .keys::after, .cutout + *::after { border-top: 0 }
.column + .column .cutout::after { border-left: 0 }

@media print {
  .sheet { container-type: normal; aspect-ratio: auto; box-shadow: none; break-inside: avoid }
  .sheet + .sheet { break-before: page }
  .printed-area { --mm: 1mm }
  .a4 { page: a4 }
  .letter { page: letter }
}
