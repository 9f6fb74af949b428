.check-in {
  display: flex;
  flex-wrap: wrap;
  align-items: center;
  gap: 0.4rem 0.8rem;
  padding: 0.4rem 0.5rem 0.4rem 0.8rem;
  border: 1px solid var(--tint);
  border-radius: 10px;
  background: var(--wash);
  color: var(--deep);
}
.check-in p { flex: 1 1 18rem; margin: 0; font-size: 0.82rem; line-height: 1.3; overflow-wrap: anywhere; }
.check-in small { display: block; color: inherit; font-size: 0.75rem; }

.marks { display: flex; gap: 0.35rem; }
.marks button { flex: auto; border: 1px solid var(--tint); background: var(--paper); color: var(--deep); }
.marks button:hover { border-color: var(--ink); }

.details h2 { color: var(--deep); }
.details .marks button { flex: 1; min-height: 3rem; background: var(--wash); white-space: nowrap; }
.exactly button { align-self: end; }
.exactly { display: grid; grid-template-columns: 1fr auto; align-items: end; gap: 0.5rem; }
