.help { width: 38rem }
h2 { font-size: 1.5rem; outline: none }
p, details { margin-block: 0.75rem }

.pair { display: flex; flex-wrap: wrap; align-items: center; justify-content: center; gap: 1rem }
ol { flex: 1 16rem; display: grid; gap: 0.4rem; margin: 0 }
