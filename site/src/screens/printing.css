@media screen {
  .desk {
    display: grid;
    grid-template-columns: minmax(0, 6fr) minmax(0, 5fr);
    gap: 2rem;
    align-items: start;
  }

  .sheets { display: grid; gap: 1.25rem }
}

@media screen and (max-width: 64rem) {
  .desk { grid-template-columns: minmax(0, 1fr) }
}

@media print {
  section { display: block }
}

.settings { --gap: 0.5rem 1.5rem }
