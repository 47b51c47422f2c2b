.editor { display: grid; grid-template-columns: minmax(0, 1fr); gap: 0.85rem }
.editor .services { grid-auto-flow: row; grid-template-columns: repeat(3, minmax(0, 1fr)) }

.identity, .swatches { display: flex; align-items: center; gap: 0.45rem }
.identity > input { flex: 1; min-width: 0; font-weight: 700 }

.swatches input { width: 1.6rem; height: 1.6rem; margin: 0; border: 1px solid #0003; background-image: none; cursor: pointer }
.swatches :checked { box-shadow: 0 0 0 2px var(--card), 0 0 0 4px var(--ring) }
