.marking {
  display: grid;
  grid-template-columns: minmax(0, 1fr) auto;
  align-items: center;
  gap: 0.75rem 1.25rem;
  margin: 0;
  padding: 0.7rem 1rem 0.3rem;
  border-inline-start: 4px solid var(--marigold);
  scroll-margin-block: 7rem;
}

.marking.is-done { border-inline-start-color: var(--border) }
.who, .refusal { grid-column: 1 / -1 }
.who { display: flex; flex-wrap: wrap; align-items: baseline; gap: 0.1rem 0.75rem; min-height: 1.7rem }
.who .end { align-self: center; margin-inline-start: auto }

/* A line is kept for a refusal, so that the next child's tiles stay put from one click to the next. */
.refusal { min-height: 1.25rem; margin-top: -0.5rem; font-size: 0.875rem; line-height: 1.25rem }
.refusal p { margin: 0; overflow-wrap: anywhere }

form { display: flex; flex-direction: row; align-items: center; gap: 0.4rem; margin: 0 }
form input { flex: 0 1 6.5rem; width: 6.5rem; min-width: 0; scroll-margin-block: 9rem }
form button { flex: none }
form [aria-pressed="true"] { color: var(--background); background: var(--foreground) }

.tiles { display: flex; flex-wrap: wrap; gap: 0.5rem 0.35rem }
.is-absent .tiles { opacity: 0.45 }

.tile {
  position: relative;
  display: grid;
  flex: 1 0 3.6rem;
  justify-items: center;
  gap: 0;
  width: auto;
  max-width: 8rem;
  padding: 0.75rem 0.3rem 0.25rem;
  border: 1px solid var(--border);
  border-radius: var(--radius);
  background: var(--desk);
  white-space: nowrap;
}

.tile:hover { border-color: var(--cochineal) }
.tile small { color: var(--muted-foreground); font-size: 0.75rem }
.tile b { font-size: 1.05rem; line-height: 1.25 }

.ordinal {
  position: absolute;
  top: -0.55rem;
  min-width: 1.2rem;
  border: 1px solid var(--border);
  border-radius: 1rem;
  color: var(--foreground);
  background: var(--card);
  font-size: 0.7rem;
  font-weight: 600;
  line-height: 1.1rem;
  text-align: center;
}

.tile[aria-pressed="true"] { border-color: var(--cochineal); color: #fff; background: var(--cochineal) }
.tile[aria-pressed="true"] small { color: inherit }
.tile[aria-pressed="true"] .ordinal { padding-inline: 0.3rem; border-color: var(--cochineal) }
.tile[aria-pressed="true"] .ordinal::after { content: " ✕" }

@media (max-width: 70rem) {
  .marking { grid-template-columns: minmax(0, 1fr) }
}
