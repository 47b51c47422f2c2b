.settings { width: 40rem; max-width: calc(100vw - 1rem); border-radius: var(--panel-radius) }
.basics { display: grid; grid-template-columns: repeat(2, minmax(0, 1fr)); gap: 1rem }
.basics label { display: flex; flex-direction: column; align-items: stretch; gap: 0.375rem }
.base { display: inline-block; width: 3.8rem; text-align: end }
