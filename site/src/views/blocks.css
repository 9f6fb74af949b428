.block {
  position: relative;
  display: flex;
  /* A caption that has no room wraps to a second column, out of sight. */
  flex-flow: column wrap;
  align-items: stretch;
  justify-content: start;
  gap: 0 1rem;
  width: 100%;
  height: 100%;
  min-height: 0;
  overflow: hidden;
  padding: clamp(0px, 50cqh - 8px, 3px) 5px 0;
  border: 1px solid transparent;
  border-radius: 6px;
  line-height: 1.2;
  text-align: left;
}
button.block:hover { filter: brightness(0.96); }

strong, small { flex: none; width: 100%; overflow: hidden; color: inherit; text-overflow: ellipsis; white-space: nowrap; }
strong { font-size: 0.72rem; font-weight: 600; }
small { font-size: 0.66rem; }
small :global(svg) { display: inline; width: 0.7rem; height: 0.7rem; margin-right: 2px; vertical-align: -2px; }

.tall strong { max-height: 2.4em; white-space: normal; }
/* A range such as 10:30am–12:30pm may need a second line. */
.tall small { white-space: normal; }

.appointment { background: light-dark(#e7e3da, #3b3834); color: light-dark(#544e45, #cfc9bf); }

.session { border-color: var(--tint); background: var(--wash); color: var(--deep); }
.session[data-status="pinned"] { border-color: var(--ink); background: var(--ink); color: var(--paper); }
.session[data-status="penciled"] { border: 1px dashed var(--ink); }
.session[data-status="unmarked"] { border-color: var(--ink); box-shadow: inset 0 0 0 1px var(--ink); }
.session[data-status="partly_done"] { background: linear-gradient(var(--wash) 50%, var(--paper) 50%); }
.session[data-status="missed"] { border-color: var(--rule); background: var(--paper); color: var(--muted-foreground); }
.session[data-status="missed"] strong { text-decoration: line-through; }

.session.movable { cursor: grab; }
.session.held { opacity: 0.35; }
.stretch { position: absolute; inset: auto 0 0; height: min(10px, 35%); cursor: ns-resize; }
.stretch::after { content: ""; position: absolute; inset: auto 38% 2px; height: 2px; border-radius: 1px; background: currentColor; opacity: 0.35; }
.session:hover .stretch::after { opacity: 0.9; }

@media (prefers-reduced-motion: no-preference) {
  .session[data-status="penciled"] { animation: pencil-in 0.45s ease-out; }
}
@keyframes pencil-in {
  from { clip-path: inset(0 0 100% 0); }
  to { clip-path: inset(0); }
}
