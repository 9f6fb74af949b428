.length { display: grid; grid-template-columns: repeat(2, minmax(0, 1fr)); gap: 0.35rem; }
.length input { width: 100%; min-width: 0; padding-inline-end: 0; }
.length .input { gap: 0.15rem; }
