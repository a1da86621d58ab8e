.pairs { display: grid; grid-template-columns: repeat(2, minmax(0, 1fr)); gap: 0.75rem }
input { width: 100% }
