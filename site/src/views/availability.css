label { flex-wrap: nowrap; margin-inline-start: auto; white-space: nowrap; }
label input[type="number"] { width: 3.6rem; }
