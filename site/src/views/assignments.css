.assignments { min-height: 100%; }
header { display: flex; align-items: center; justify-content: space-between; min-height: 2.4rem; }
h2 { margin: 0; font-size: 1.15rem; }
p { margin: 0; }
ul { display: grid; gap: 0.55rem; margin: 0; padding: 0; outline: none; list-style: none; }
.hint { margin-bottom: 0.6rem; color: var(--muted-foreground); font-size: 0.8rem; }

.assignment {
  cursor: grab;
  user-select: none;
  -webkit-user-select: none;
  min-width: 0;
  margin: 0;
  padding: 0.65rem 0.8rem;
  border: 1px solid var(--rule);
  border-radius: 12px;
  background: var(--paper);
  box-shadow: 0 1px 3px #0000000d;
}
.finished { background: none; box-shadow: none; }
.finished h3 { text-decoration: line-through; }

.title { display: flex; align-items: center; margin: -0.25rem -0.45rem 0 0; }
.title button { width: 1.6rem; min-width: 0; color: var(--muted-foreground); }
h3 { flex: 1; min-width: 0; margin: 0; color: var(--deep); font: 650 0.92rem / 1.25 var(--font-sans); overflow-wrap: anywhere; }
.estimate { color: var(--foreground); font-weight: 600; }
.facts { color: var(--muted-foreground); font-size: 0.75rem; }

.bar { display: flex; height: 8px; margin: 0.5rem 0 0.4rem; overflow: hidden; border-radius: 4px; background: var(--wash); box-shadow: inset 0 0 0 1px var(--tint); }
.bar .done { background: var(--ink); }
.bar .planned { background: var(--tint); }
@media (prefers-reduced-motion: no-preference) { .bar i { transition: flex-grow 0.3s; } }

.shares { display: flex; justify-content: space-between; color: var(--muted-foreground); font-size: 0.7rem; line-height: 1.25; }
.shares b { display: block; color: var(--foreground); font-size: 0.8rem; font-weight: 600; }
.shares p:nth-child(2) { text-align: center; }
.shares p:last-child { text-align: right; }

@media (max-width: 1149.9px) {
  ul { grid-auto-columns: 16rem; grid-auto-flow: column; overflow-x: auto; scrollbar-width: thin; }
}
