.hero { display: grid; grid-template-columns: 5fr 6fr; gap: 3rem; align-items: center }
.hero .stack { --gap: 1.25rem }
h1 { font-size: clamp(2.1rem, 4vw, 3.3rem); line-height: 1.08 }
.intro { max-width: 30rem; color: var(--muted-foreground); font-size: 1.2rem }

/* Three slips, as if dropped on a desk. */
.fan { position: relative; aspect-ratio: 10 / 7.2 }
.fan > div { position: absolute; width: 55% }
.fan > :nth-child(1) { top: 2%; left: 1%; rotate: -5deg }
.fan > :nth-child(2) { top: 22%; right: 0; z-index: 1; rotate: 4deg }
.fan > :nth-child(3) { bottom: 2%; left: -4%; rotate: -2deg }

.steps {
  display: grid;
  grid-template-columns: repeat(auto-fit, minmax(15rem, 1fr));
  gap: 2rem;
  padding: 0;
  list-style: none;
}

.steps li {
  display: grid;
  grid-template-columns: auto 1fr;
  align-content: start;
  align-items: center;
  gap: 0.4rem 0.6rem;
  margin: 0;
  padding-top: 1rem;
  border-top: 2px dashed var(--border);
}

.steps :global(svg) { width: 1.4rem; height: 1.4rem; color: var(--primary-text) }
.steps p { grid-column: span 2; margin: 0; color: var(--muted-foreground) }

@media (max-width: 50rem) {
  .hero { grid-template-columns: 1fr; gap: 1.5rem }
}
