.suggestion {
  display: grid;
  grid-template-columns: auto 4rem auto 1fr;
  align-items: center;
  gap: 0.5rem;
  width: 100%;
  margin-bottom: 0.3rem;
  padding: 0.4rem 0.6rem;
  border: 1px solid var(--border);
  border-radius: var(--radius);
  background: var(--card);
  font-variant-numeric: tabular-nums;
  white-space: nowrap;
}

.suggestion:hover { border-color: var(--muted-foreground) }
.suggestion small { color: var(--muted-foreground); text-align: end; white-space: normal }

.suggestion[aria-pressed="true"] {
  border-color: #c99c06;
  background: #ffd23f33;
}

.shared .rank { background: var(--muted); color: var(--foreground) }
