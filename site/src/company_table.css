.by-company :global(.total-row > *) { font-weight: 700 }

/* On a phone each name has a line of its own, so that the figures stay in columns. */
@media (width <= 45rem) {
  .by-company :global(:is(table, thead, tbody)) { display: block; min-width: 0 }
  .by-company :global(tr) {
    display: grid; grid-template-columns: 3fr 3fr 4fr 3fr 3fr 4fr; align-items: end;
    padding-block: .4rem; border-bottom: 1px solid var(--border);
  }
  .by-company :global(tr > *) {
    width: auto; min-width: 0; height: auto; padding: .1rem 1px; border: 0; box-shadow: none;
    white-space: normal; overflow-wrap: anywhere;
  }
  .by-company :global(tr > :first-child) { grid-column: 1 / -1; font-weight: 600 }
  .by-company :global(thead th), .by-company :global(thead th *) { font-size: .72rem; white-space: normal }
}
