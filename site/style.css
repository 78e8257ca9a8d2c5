@import "stet/look";

@palette { color: #b3402a; gray: warm }

:root {
  --font-heading: "Iowan Old Style", "Palatino Linotype", Palatino, Georgia, "Liberation Serif", serif;
  --page-width: 75rem;
  --desk: light-dark(#faf5ec, #191512);
  --paper-shadow: 0 1px 2px #3a250f30, 0 6px 20px #3a250f22;

  /* The dyes of a woven carrying cloth. */
  --cochineal: #b3402a;
  --marigold: #e5a127;
  --leaf: #3d7d5a;
  --indigo: #2f4f86;
  --fuchsia: #b8336a;
  --weave: repeating-linear-gradient(
    90deg,
    var(--cochineal) 0 46px, var(--marigold) 0 54px, var(--leaf) 0 62px, #f6ead3 0 65px,
    var(--indigo) 0 101px, #f6ead3 0 104px, var(--fuchsia) 0 122px, var(--marigold) 0 127px
  );
}

@media screen {
  body, .shell { background: var(--desk) }

  .shell > header {
    background: var(--weave) bottom / 100% 5px no-repeat, var(--card);
    border-bottom: 0;
    padding-bottom: 5px;
    padding-inline: max(1rem, (100% - var(--page-width)) / 2);
  }

  main.flow { max-width: none; padding-inline: max(1rem, (100% - var(--page-width)) / 2) }
}

.brand { font-family: var(--font-heading); font-size: 1.15rem }

h1 { font-size: 2rem }
h2 { margin: 0; font-family: var(--font-heading); font-size: 1.3rem }
.status { white-space: normal }

/* A card that holds nothing but a table. */
.table-card { padding: 0.25rem 1.25rem; --background: var(--card) }

/* A narrow card beside the main part of a screen. */
.with-side {
  display: grid;
  grid-template-columns: 19rem minmax(0, 1fr);
  gap: 2rem;
  align-items: start;
}

@media (max-width: 60rem) {
  .with-side { grid-template-columns: minmax(0, 1fr) }
}

.code-field { font: bold 1.5rem Consolas, Menlo, "Liberation Mono", monospace; text-transform: uppercase }

.code { color: var(--muted-foreground); font: 0.875rem Consolas, Menlo, "Liberation Mono", monospace }
.snug { width: auto; max-width: 100% }
.facts { display: grid; grid-template-columns: auto 1fr; gap: 0.4rem 1.25rem }
.facts > * { margin: 0 }
.facts dt { color: var(--muted-foreground) }
.hint { margin: 0; font-size: 0.875rem }

.example-notice { margin-block: -0.75rem 0.75rem; color: var(--muted-foreground); font-size: 0.875rem }

/* A sentence with an icon before it, and perhaps a button after it. */
.notice {
  display: flex;
  align-items: center;
  gap: 0.75rem;
  padding: 0.6rem 0.9rem;
  border: 1px solid color-mix(in srgb, var(--marigold) 45%, transparent);
  border-radius: var(--radius);
  background: color-mix(in srgb, var(--marigold) 14%, var(--card));
}

.notice p { flex: 1; margin: 0 }
.notice > :is(svg, button, a) { flex: none }

/* A sheet has its margins built in. With none of its own, the browser adds no date or address. */
@page a4 { size: A4; margin: 0 }
@page letter { size: letter; margin: 0 }

@media print {
  .screen-only, .shell > header, main > .alert { display: none }
  .shell, main.flow { display: block; max-width: none; min-height: 0; margin: 0; padding: 0 }
  main.flow > * { margin: 0 }
}
