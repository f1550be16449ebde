.tiles { display: inline-flex; gap: 0.3rem; padding-block: 0.2rem; vertical-align: middle }
strong { font-weight: 600 }
