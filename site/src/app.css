.app { display: flex; flex-direction: column; min-height: 100dvh; }
main { display: grid; flex: 1; grid-template-columns: 16.5rem minmax(0, 1fr) 15rem; gap: 1rem; padding: 0 1rem 1rem; }
.middle { display: flex; flex-direction: column; gap: 0.5rem; min-width: 0; }
.dragging, .dragging :global(*) { cursor: grabbing !important; user-select: none; }

/* The lists scroll by themselves, so that a long one doesn't stretch the calendar. */
@media (min-width: 1150px) {
  aside { contain: size; overflow-y: auto; scrollbar-width: thin; }
}

/* In one column the assignments come just above the calendar, within a drag of it. */
@media (max-width: 1149.9px) {
  main { display: flex; flex-direction: column; gap: 0.6rem; padding-inline: 0.6rem; }
  .middle { display: contents; }
  aside, .middle > :global(.calendar) { order: 1; }
}
