.clear, .on_edge, .failing { color: var(--tone-text); font-weight: 600; }
