section { --plot-height: clamp(6rem, 18vh, 12rem); display: grid; gap: 0.25rem }

.unprotected { color: var(--unprotected) }
.protected { color: var(--protected) }
