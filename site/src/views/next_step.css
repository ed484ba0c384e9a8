section { display: grid; gap: 0.6rem; border-color: var(--primary-text); box-shadow: 0 6px 18px -12px #0006; outline: none }
section.settled { background: var(--success-soft) }

header { display: flex; flex-wrap: wrap; justify-content: space-between; align-items: center; gap: 0.4rem }
h2 { display: flex; align-items: center; gap: 0.4rem; color: var(--primary-text) }
p { margin: 0 }
.say { font: 1.25rem/1.3 var(--font-serif) }
.muted { font-size: 0.88rem }
