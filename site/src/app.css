.app { display: flex; flex-direction: column; min-height: 100dvh; }
main { display: grid; flex: 1; grid-template-columns: 16.5rem minmax(0, 1fr) 15rem; gap: 1rem; padding: 0 1rem 1rem; }
aside { min-width: 0; }
.middle { display: flex; flex-direction: column; gap: 0.5rem; min-width: 0; }
.dragging, .dragging :global(*) { cursor: grabbing !important; user-select: none; }
