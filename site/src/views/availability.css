label { flex-wrap: nowrap; white-space: nowrap; }
label input[type="number"] { width: 3.6rem; }
