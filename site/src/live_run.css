.call { flex-wrap: nowrap }
.call .badge { flex: none }
