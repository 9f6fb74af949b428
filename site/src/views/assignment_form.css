.swatches { display: flex; align-items: center; justify-content: space-between; min-height: 2rem; }
.swatches input { width: 1.25rem; height: 1.25rem; margin: 0; border: 0; border-radius: 50%; background: var(--ink); appearance: none; }
.swatches input:checked { box-shadow: 0 0 0 2px var(--paper), 0 0 0 4px var(--ink); }
