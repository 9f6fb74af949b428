.top { display: flex; flex-wrap: wrap; align-items: center; gap: 0.3rem 1rem; padding: 0.65rem 1rem; }
h1 { display: flex; align-items: center; gap: 0.55rem; min-width: 16.5rem; margin: 0; font-size: 1.35rem; }
.note { margin: 0; color: var(--muted-foreground); font-size: 0.82rem; }
.note b { color: var(--alarm); }
.tools { display: flex; align-items: center; gap: 0.25rem; margin-left: auto; }

@media (max-width: 700px) {
  .top { padding-inline: 0.6rem; }
  .tools { flex: 100%; justify-content: space-between; gap: 0; }
}
