.natural, strong { color: var(--survival) }
.planned { color: var(--protected) }
