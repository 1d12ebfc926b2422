.results, .output { display: grid; grid-template-columns: minmax(0, 1fr); gap: 1rem }
.results { max-width: 80rem; margin-inline: auto }

.left-out, .trouble { display: flex; flex-wrap: wrap; align-items: center; justify-content: space-between; gap: 0.5rem }
.left-out p, .trouble p, .unknown { margin: 0 }
