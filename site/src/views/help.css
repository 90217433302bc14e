.help { width: min(48rem, 100vw - 2rem); max-width: none; background: #0d152c; --column-width: 15rem; }
header { display: flex; align-items: center; justify-content: space-between; }
b { color: #f0d69a; }
