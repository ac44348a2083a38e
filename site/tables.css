/* The four tables that have the class `tiled`: the currencies (.rates), a sheet's offers (.offers),
   and the plan by offer (.orders) and by model (.planned). This file lays out their rows, columns
   and cards, and each view's own sheet styles what's inside a cell. */

.tiled { --table-background: var(--card); margin-inline: -0.5rem; border: 0; font-size: 0.85rem; }
.tiled tr { --row-background: var(--table-background); height: auto; }
.tiled th { background: var(--table-background); line-height: 1.15; white-space: normal; }

/* This one is on a sheet, and not on a panel. */
.offers { --table-background: transparent; }

.orders tbody tr:last-child td:nth-child(n + 4) { font-weight: 600; }

/* data_table turns each row into a card on a screen of 48rem or less, and never on paper, however
   narrow that is. CSS can't name a media query, so every rule that depends on that switch is in
   one of the next two blocks, which are opposites. */

/* Rows. */
@media print, (width > 48rem) {
  .cards-only { display: none; }
  .tiled td, .tiled th { height: 2rem; padding: 0.2rem 0.5rem; }

  /* These have fixed columns, which stay put through a tick, a what-if or the months' play. */
  :is(.rates, .offers, .orders) table { table-layout: fixed; }

  .rates td, .rates th { padding-block: 0; }
  .rates th:first-child { width: 7rem; }
  .rates th:nth-child(2) { width: 11.5rem; }
  .rates th:nth-child(3), .rates th:nth-child(5) { width: 20%; }
  .rates td:nth-child(4), .rates th:nth-child(4) { padding-left: 1.5rem; }

  .offers td, .offers th { height: 1.9rem; padding-block: 0.1rem; }
  .offers th:nth-child(3) { width: 5rem; }
  .offers th:nth-child(n + 4) { width: 15%; }

  .orders th:nth-child(-n + 2) { width: 23.5%; }
  .orders th:nth-child(n + 4) { width: 7rem; }
  .orders tbody tr:last-child { --row-background: var(--secondary); }
}

/* Cards. */
@media screen and (width <= 48rem) {
  /* The first two cells are the card's title. The rest are side by side, each under its label. */
  .tiled tbody tr { display: grid; grid-template-columns: repeat(3, 1fr); gap: 0.3rem; }
  .tiled tbody td { display: block; grid-column: auto; width: auto; min-height: 0; margin: 0; padding: 0; }
  .tiled tbody td::before { display: block; float: none; width: auto; margin: 0; padding: 0; }
  .tiled:not(.rates) tbody td::before { font-size: 0.72rem; white-space: nowrap; }
  .tiled tbody td:nth-child(-n + 2) { grid-column: 1 / -1; }
  .tiled tbody td:nth-child(-n + 2)::before { content: none; }

  /* A currency has its rate beside its name, and then a line for each cell, with a short label.
     The panel's note says what those leave out. */
  .rates tbody tr { grid-template-columns: 1fr auto; gap: 0.2rem 0; padding-block: 0.5rem; }
  .rates tbody tr::before, .rates tbody tr::after { content: none; }
  .rates tbody td { display: grid; align-items: center; }
  .rates tbody td:nth-child(-n + 2) { grid-area: auto; }
  .rates tbody td:nth-child(n + 3) { grid-column: 1 / -1; grid-template-columns: 5rem minmax(0, 1fr); }
  .rates tbody td:nth-child(3)::before { content: "Effect"; }
  .rates tbody td:nth-child(4)::before { content: "First to fail"; }
  .rates tbody td:nth-child(5)::before { content: "What if"; }

  /* An offer has "if unticked" under its figure. */
  .offers tbody tr { grid-template-columns: 3fr 5fr 6fr; }
  .offers .outcome { flex-direction: column; }

  /* An order gives its models a line of their own, above the two sums. */
  .orders tbody tr { grid-template-columns: 1fr 1fr; }
  .orders tbody td:nth-child(3) { grid-column: 1 / -1; font-size: 0.85rem; }
  .orders tbody td:nth-child(3)::before { content: none; }
  .orders tbody tr:last-child td:nth-child(2) { display: none; }

  /* A model has its margins on one line, and its sums on the next. */
  .planned tbody td:nth-child(5) { grid-column: 1; }
}

@media print {
  /* Paper leaves out the sliders, which gives "First to fail" their room. */
  .rates input { display: none; }
  .rates th:nth-child(5) { width: 4.5rem; }

  /* Paper is narrow, and the models need the room. */
  .orders th:nth-child(-n + 2) { width: 18%; }
  .orders th:nth-child(n + 4) { width: 6.3rem; }
}
