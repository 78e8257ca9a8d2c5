.lessons { padding: 1rem 1.25rem; border-inline-start: 4px solid var(--cochineal) }

h2 { display: flex; align-items: center; gap: 0.5rem }
h3 { margin: 0.9rem 0 0; padding-bottom: 0.25rem; border-bottom: 1px solid var(--border); font-size: 1rem }
ul, li { margin: 0; padding: 0; list-style: none }

.to-give { display: grid; gap: 0.35rem; margin-top: 0.6rem }
.who { display: flex; flex-wrap: wrap; align-items: center; gap: 0.1rem 0.75rem }
.who button { margin-inline-start: auto }
.name { color: inherit; font-weight: 600; overflow-wrap: anywhere }

.missed { display: flex; flex-wrap: wrap; gap: 0.35rem }

.missed li {
  padding: 0.1rem 0.5rem;
  border: 1px solid var(--border);
  border-radius: var(--radius);
  background: var(--desk);
  white-space: nowrap;
}
