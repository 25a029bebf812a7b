.shut-list { display: grid; gap: 0.2rem; margin: 0 0 1rem; padding: 0; list-style: none }
.open-list { margin: 0; color: var(--open); font-weight: 600 }
