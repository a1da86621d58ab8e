h2 { margin: 0 }
h2, .alert { overflow-wrap: anywhere }
textarea { width: 100%; height: 11rem; field-sizing: fixed; font-family: var(--font-figures) }
