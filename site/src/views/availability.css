label { flex-wrap: nowrap; white-space: nowrap; }
label :global(input[type="number"]) { width: 3.6rem; }
