canvas { flex: none; width: 4rem; height: 4rem; border-radius: 50%; background: #1b1a1e; box-shadow: 0 0 0 1px #7c5c2c }
