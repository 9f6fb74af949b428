.landing {
  height: 100%;
  overflow: hidden;
  padding: 2px 4px;
  border: 2px solid var(--ink);
  border-radius: 6px;
  background: var(--tint);
  box-shadow: 0 4px 14px #0003;
  color: var(--deep);
  font-size: 0.68rem;
  font-weight: 600;
}
.landing.refused { border: 2px dashed var(--alarm); background: color-mix(in srgb, var(--alarm) 14%, transparent); box-shadow: none; color: transparent; }

/* The spacer gives way at the window's edge, so that the label stays in sight. */
.track { position: fixed; inset-inline: 0 0.5rem; z-index: 20; display: flex; translate: 0 calc(-100% - 1.2rem); pointer-events: none; }
.drag-label { flex: none; max-width: 15rem; padding: 0.3rem 0.6rem; border-radius: 8px; background: var(--ink); box-shadow: 0 6px 18px #0004; color: var(--paper); font-size: 0.78rem; line-height: 1.3; }
.drag-label b { display: block; }
.drag-label.costly { background: var(--caution); }
.drag-label.refused { background: var(--alarm); }
