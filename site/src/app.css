.app { display: flex; flex-direction: column; min-height: 100dvh; }
main { display: grid; flex: 1; gap: 1rem; padding: 0 1rem 1rem; }
.middle { display: flex; flex-direction: column; gap: 0.5rem; min-width: 0; }
