.clear, .on_edge, .failing { color: var(--tone-text); font-weight: 600; }
.standing { color: var(--muted-foreground); }
.lacking { color: var(--undeclared); }
