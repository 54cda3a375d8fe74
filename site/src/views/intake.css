.editing { display: flex; gap: 1rem; align-items: center; justify-content: space-between }
.editing p { margin: 0 }
.editing button { flex: none }
