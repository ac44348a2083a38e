.masthead {
  display: grid;
  grid-template-columns: max-content max-content minmax(10rem, 28rem);
  justify-content: space-between;
  align-items: center;
  gap: 1rem 1.5rem;
  padding: 1rem calc(max(0rem, 50% - 55rem) + var(--page-gutter));
  background: #10282c;
  color: #f1f6f4;
  color-scheme: dark;
}

h1 { margin: 0.1rem 0 0.2rem; font-size: 1.6rem; letter-spacing: -0.02em; }
.titles p { margin: 0; color: #b2c7c5; }

.titles .eyebrow {
  color: #6fd3c1;
  font-size: 0.72rem;
  font-weight: 600;
  letter-spacing: 0.08em;
  text-transform: uppercase;
}

.figures { display: grid; grid-template-columns: 7rem 7.6rem 7rem 10rem; gap: 0.75rem 0.6rem; margin: 0; }
.figures div { padding-left: 0.8rem; border-left: 2px solid var(--tone, #6fd3c1); }
.figures dt, .figures dd { margin: 0; color: #b2c7c5; font-size: 0.8rem; line-height: 1.3; }
.figures dt + dd { color: #f1f6f4; font-size: 1.6rem; font-weight: 650; letter-spacing: -0.02em; }

.applied {
  margin: 0;
  padding: 0.3rem calc(max(0rem, 50% - 55rem) + var(--page-gutter));
  background: #2c4aad;
  color: white;
  font-size: 0.85rem;
}

/* It floats, so that appearing doesn't move the slider that's being dragged. */
.what-if {
  position: fixed;
  inset: auto 0.75rem 0.75rem;
  z-index: 5;
  display: flex;
  align-items: center;
  gap: 1rem;
  width: fit-content;
  margin-inline: auto;
  padding: 0.5rem 0.5rem 0.5rem 1rem;
  border-radius: 12px;
  background: #2c4aad;
  color: white;
  box-shadow: 0 4px 18px #0005;
}

.what-if p { margin: 0; }
.what-if button { flex: none; }

@media (max-width: 76rem) {
  .masthead { grid-template-columns: auto minmax(0, 1fr); }
  .titles { grid-column: 1 / -1; }
}

@media (max-width: 52rem) {
  .masthead { grid-template-columns: minmax(0, 1fr); }
  .figures { grid-template-columns: 1fr 1fr; }
}

@media print {
  .masthead { row-gap: 0.6rem; }
  .figures { grid-template-columns: repeat(4, auto); }

  /* If it floated, it would lie over the foot of every sheet of paper. */
  .what-if { position: static; width: auto; padding: 0.3rem var(--page-gutter); border-radius: 0; box-shadow: none; }
  .what-if button { display: none; }
}
