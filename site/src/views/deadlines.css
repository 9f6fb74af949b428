h2 { margin: 0; font-size: 1.15rem; line-height: 2.4rem; }
p { margin: 0; }
ol { display: grid; grid-template-columns: repeat(auto-fill, minmax(min(15rem, 100%), 1fr)); column-gap: 2rem; margin: 0; padding: 0; list-style: none; }
.hint { margin-bottom: 0.6rem; color: var(--muted-foreground); font-size: 0.8rem; }

.deadline { margin: 0; padding: 0.7rem 0; border-top: 1px solid var(--rule); }
header { display: flex; align-items: baseline; justify-content: space-between; gap: 0.5rem; }
h3 { margin: 0; font: 650 0.88rem / 1.25 var(--font-sans); overflow-wrap: anywhere; }
.verdict { color: var(--calm); font-size: 0.75rem; white-space: nowrap; }
.short .verdict { color: var(--alarm); }
.date { margin-bottom: 0.25rem; color: var(--muted-foreground); font-size: 0.75rem; }
.date::first-letter { text-transform: uppercase; }

.measure { display: grid; grid-template-columns: 2.5rem 1fr 4.3rem; align-items: center; font-size: 0.75rem; }
.measure span { color: var(--muted-foreground); }
.measure b { font-weight: 500; text-align: right; white-space: nowrap; }
.measure i { height: 7px; border-radius: 4px; }
.work i { background: var(--foreground); }
.short .work i { background: var(--alarm); }
.free i { background: color-mix(in srgb, var(--calm) 50%, var(--paper)); }
@media (prefers-reduced-motion: no-preference) { .measure i { transition: width 0.3s; } }

/* The count is outside the list that scrolls, and stays in view as the page scrolls past that list. */
.count { position: sticky; top: 0; margin-bottom: 4px; padding-inline: 0.2rem; background: var(--desk); color: var(--alarm); font-size: 0.82rem; font-weight: 600; }
.warnings { display: grid; gap: 0.3rem; max-height: 9.5rem; overflow-y: auto; border-radius: 10px; }
/* One or two have no count to say that there's more, so they get room to show in full. */
.warnings:only-child { max-height: 15rem; }
.warnings p {
  display: flex;
  align-items: center;
  gap: 0.6rem;
  padding: 0.5rem 0.8rem;
  border: 1px solid color-mix(in srgb, var(--tone) 35%, var(--paper));
  border-radius: 10px;
  background: color-mix(in srgb, var(--tone) 8%, var(--paper));
  font-size: 0.82rem;
  overflow-wrap: anywhere;
}
.warnings b, .warnings :global(svg) { flex: none; color: var(--tone); }
.shortage { --tone: var(--alarm); }
.gaps { --tone: var(--caution); }
