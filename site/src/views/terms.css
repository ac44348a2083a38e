.terms {
  display: grid;
  grid-template-columns: repeat(3, 1fr);
  gap: 0.8rem 2.5rem;
  margin-top: 1.5rem;
  padding-inline: 1.1rem;
  color: var(--muted-foreground);
  font-size: 0.85rem;
}

h2 { margin: 0 0 0.2rem; color: var(--foreground); font-size: 0.9rem; }
p { margin: 0; }
.made-up { grid-column: 1 / -1; }

@media (max-width: 52rem) {
  .terms { grid-template-columns: 1fr; }
}
