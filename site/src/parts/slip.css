/* Slips are black on white in dark mode too, and have no fills, which would cost ink. */
.slip, .key {
  box-sizing: border-box;
  width: calc(95 * var(--mm));
  height: calc(var(--height) * var(--mm));
  margin: 0;
  color: #111;
  background: #fff;
  font-family: Arial, "Liberation Sans", Helvetica, sans-serif;
  line-height: 1.15;

  /* Letters keep their proportions in a small preview, and aren't rounded to whole pixels. */
  text-rendering: geometricPrecision;
}

.slip { padding: calc(3 * var(--mm)) calc(3 * var(--mm)) 0 }

header { margin: 0 }

.slip header {
  display: grid;
  grid-template-columns: minmax(0, 1fr) auto;
  grid-template-rows: auto calc(6 * var(--mm));
  align-items: baseline;
  gap: 0 calc(2 * var(--mm));
  font-size: calc(3 * var(--mm));
}

.slip time { text-align: end }

/* lettering.stet has broken these lines, by adding up their letters' widths with no kerning. */
.lines {
  display: block;
  font-size: calc(var(--size) / 10 * var(--mm));
  font-kerning: none;
  line-height: calc(var(--line-height) * var(--mm));
}

.line { white-space: nowrap }
.loose::before { content: "◌" }

code {
  padding: 0;
  border: 0;
  color: inherit;
  background: none;
  font: bold 1.1em Consolas, Menlo, "Liberation Mono", monospace;
  white-space: nowrap;
}

ol {
  display: grid;
  grid-template-columns: repeat(var(--across), minmax(0, 1fr));
  margin: 0;
  padding: 0;
  list-style: none;
}

li { display: flex; margin: 0; white-space: nowrap }

.questions {
  grid-auto-rows: calc(var(--row) * var(--mm));
  margin-inline-end: calc(-2.2 * var(--mm));
  font-size: calc(3.7 * var(--mm));
}

.questions li { gap: var(--mm); align-items: start; padding-inline-end: calc(2.2 * var(--mm)) }

/* The ring keeps a question's number from being read as part of its sum. */
.ordinal {
  display: grid;
  flex: none;
  place-content: center;
  box-sizing: border-box;
  width: 1.6em;
  height: 1.6em;
  border: thin solid #777;
  border-radius: 50%;
  color: #444;
  font-size: calc(2.2 * var(--mm));
}

.questions .ordinal { margin-top: calc(2.2 * var(--mm)) }
.questions li:has(:global(.fraction), :global(.ten-frame)) .ordinal { margin-top: calc(3.7 * var(--mm)) }

.note, .lesson {
  display: flex;
  align-items: center;
  gap: 0.4em;
  margin: 0;
  padding-block: calc(0.5 * var(--mm));
  font-size: calc(3.2 * var(--mm));
}

:is(.note, .lesson) .lines, .key strong { flex: 1; min-width: 0 }
:is(.note, .key) :global(svg) { flex: none; width: 1em; height: 1em }

.key { padding: calc(1.4 * var(--mm)) calc(3 * var(--mm)) 0; font-size: calc(2.8 * var(--mm)) }
.key header { display: flex; flex-wrap: nowrap; align-items: center; gap: 0.4em }
.key header > span { display: flex; flex: none }
.key ol { grid-auto-rows: calc(4 * var(--mm)) }
.key li { align-items: center; gap: 0.3em }
.key b { font-weight: normal }
.key .ordinal { font-size: calc(1.9 * var(--mm)) }
