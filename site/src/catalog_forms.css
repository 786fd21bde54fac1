.looks { align-items: end; flex-wrap: nowrap }
.looks label { flex: 1 }
