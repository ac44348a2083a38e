.entry {
  display: flex;
  align-items: center;
  justify-content: space-between;
  gap: 0.5rem;
  width: calc(100% + 0.8rem);
  margin-inline: -0.4rem;
  padding: 0.25rem 0.4rem;
  border-radius: 5px;
  font-size: 0.85rem;
  line-height: 1.25;
  text-align: left;
}

.entry:hover:enabled { background: var(--accent); }
.entry small { display: block; color: var(--muted-foreground); font-size: 0.75rem; }
.worth { white-space: nowrap; }

.all { margin-bottom: 0.15rem; padding-block: 0.4rem; background: var(--secondary); font-weight: 600; }
.all .worth { color: var(--primary-text); }
.ending .all .worth { color: var(--destructive); }
