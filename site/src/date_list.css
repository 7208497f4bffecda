.row-link { font-weight: 600; white-space: nowrap }
.calendar { color: var(--ink); font-size: 0.78rem; font-weight: 600 }
.written { white-space: normal }
