.calendar {
  --gutter: 2.9rem;
  display: flex;
  flex: 1;
  flex-direction: column;
  overflow: clip;
  border: 1px solid var(--rule);
  border-radius: 14px;
  background: var(--paper);
  box-shadow: 0 1px 3px #0000000d;
  user-select: none;
  -webkit-user-select: none;
}

header { display: flex; align-items: center; gap: 2px; padding: 0.55rem 0.6rem 0.3rem 1rem; }
h2 { margin: 0 auto 0 0; font-size: 1.15rem; }

.legend { display: flex; gap: 0.9rem; margin: 0 0.9rem; padding: 0; color: var(--muted-foreground); font-size: 0.75rem; }
.legend li { display: flex; align-items: center; gap: 0.35rem; margin: 0; }
.legend i { width: 0.8rem; height: 0.8rem; border-radius: 3px; }
.legend .pinned { background: var(--ink); }
.legend .penciled { border: 1px dashed var(--ink); background: var(--wash); }
@media (max-width: 900px) { .legend { display: none; } }

.headings, #days { display: grid; grid-auto-columns: minmax(0, 1fr); grid-auto-flow: column; }
.headings { padding-left: var(--gutter); }
.heading { position: relative; padding-bottom: 0.35rem; color: var(--muted-foreground); text-align: center; }
.heading h3 { margin: 0; color: inherit; font: 0.82rem var(--font-sans); }
.heading button { display: inline; width: auto; padding: 0; }
.heading button :global(svg) { display: inline; width: 0.7rem; height: 0.7rem; vertical-align: -1px; }
/* The whole heading takes the press. */
.heading button::after { content: ""; position: absolute; inset: 0; border-radius: 8px; }
.heading button:hover::after { background: color-mix(in srgb, var(--foreground) 6%, transparent); }
.heading b { display: inline-block; min-width: 1.5rem; border-radius: 1rem; color: var(--foreground); line-height: 1.5rem; }
.heading.today b { background: var(--foreground); color: var(--paper); }
.heading small { display: block; font-size: 0.7rem; }
.heading .over { border-radius: 5px; background: color-mix(in srgb, var(--alarm) 14%, transparent); color: var(--alarm); font-weight: 700; }
.own { width: fit-content; margin: 2px auto 0; padding: 0 0.35rem; border: 1px solid; border-radius: 1rem; color: var(--primary-text); font-size: 0.68rem; line-height: 1rem; }

.grid { position: relative; isolation: isolate; flex: 1; min-height: 29rem; }
.ruler { position: absolute; inset: 0; z-index: 1; display: grid; grid-auto-rows: minmax(0, 1fr); pointer-events: none; }
.ruler div { border-top: 1px solid color-mix(in srgb, var(--rule) 70%, transparent); }
.ruler span { display: block; width: var(--gutter); padding: 1px 0.4rem 0 0; color: var(--muted-foreground); font-size: 0.68rem; text-align: right; }

#days { position: absolute; inset: 0 0 0 var(--gutter); }
.day { position: relative; border-left: 1px solid var(--rule); background: repeating-linear-gradient(135deg, var(--desk) 0 6px, var(--rule) 6px 7px); }
.slot { position: absolute; }
.study-hours { background: var(--paper); pointer-events: none; }
.entry { z-index: 2; container-type: size; min-height: 0.6rem; padding: 1px 3px 1px 2px; }

.now, .due { position: absolute; inset-inline: 0; pointer-events: none; }
.now { z-index: 3; border-top: 2px solid var(--primary-text); }
.now::before { content: ""; position: absolute; top: -5px; left: -4px; width: 8px; height: 8px; border-radius: 50%; background: var(--primary-text); }

.due, .flag { --flag: var(--foreground); }
.short { --flag: var(--alarm); }
/* The line goes behind the blocks, so that it never strikes through their words. Its flag stays in front. */
.due { height: 1px; margin-top: -1px; }
.due::before { content: ""; position: absolute; inset: 0; z-index: 1; background: var(--flag); }
.due span { position: absolute; top: calc(1px - 0.5rem); right: 0; z-index: 3; display: grid; place-items: center; width: 0.95rem; height: 0.95rem; border-radius: 50%; background: var(--flag); color: var(--paper); }
.due :global(svg), .flag :global(svg) { width: 0.58rem; height: 0.58rem; }
.flag :global(svg) { display: inline; margin-right: 0.15rem; vertical-align: -1px; }
.flag {
  position: relative;
  overflow: hidden;
  margin: 2px 2px 0;
  padding: 0 0.2rem;
  border-radius: 5px;
  background: var(--flag);
  color: var(--paper);
  font-size: 0.68rem;
  line-height: 1.1rem;
  text-overflow: ellipsis;
  white-space: nowrap;
}

.aim { z-index: 5; padding: 1px 3px 1px 2px; pointer-events: none; }
.too-late { position: absolute; inset: 0; z-index: 2; background: color-mix(in srgb, var(--desk) 72%, transparent); }
