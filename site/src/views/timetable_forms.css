.weekdays { display: flex; justify-content: space-between; }
.weekdays label { display: flex; flex: 1; flex-direction: column-reverse; align-items: center; gap: 0.2rem; }
.weekdays input { margin: 0; }
.study-days { display: grid; grid-template-columns: 4.2rem repeat(2, minmax(0, 1fr)); align-items: center; gap: 0.4rem; }
.limits { display: grid; grid-template-columns: repeat(2, minmax(0, 1fr)); gap: 0.4rem 1rem; }
