.rows { display: grid; gap: 0.75rem; margin-block: 1rem; padding: 0; list-style: none }
