@media screen {
  .unsaved {
    position: sticky;

    /* This clears the bar that a phone has at the bottom, besides the one on top. */
    bottom: calc(var(--look-bars) - 2.5rem);
    z-index: 2;
    display: flex;
    align-items: start;
    justify-content: space-between;
    gap: 1rem;
    box-shadow: var(--paper-shadow);
  }
}

.unsaved > div { max-height: 30dvh; overflow-y: auto; overflow-wrap: anywhere }
.unsaved > button { flex: none }
p { margin: 0; font-weight: 600 }
ul { margin: 0.25rem 0 0 }
