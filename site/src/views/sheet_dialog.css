h2 { margin: 0 }
h2, .alert { overflow-wrap: anywhere }
.pairs { display: grid; grid-template-columns: repeat(2, minmax(0, 1fr)); gap: 0.75rem }
input, textarea { width: 100% }
textarea { height: 11rem; field-sizing: fixed; font-family: var(--font-figures) }
