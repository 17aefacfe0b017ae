.years { display: grid; grid-template-columns: repeat(2, minmax(0, 1fr)); gap: 0.4rem 0.75rem }
.years input { width: 100%; min-width: 0 }
.years .hint { grid-column: 1 / -1 }
