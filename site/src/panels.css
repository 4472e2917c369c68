header { display: flex; align-items: center; justify-content: space-between; }
h2 { margin: 0; font-size: 1.3rem; font-weight: 800; }
