.todays-ages { display: flex; align-items: center; justify-content: space-between; gap: 0.75rem }
p { line-height: 1.2 }
button { flex: none }
