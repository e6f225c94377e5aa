section { display: grid; gap: 0.6rem; margin: 0; padding: 1rem }
section + section { border-top: 1px solid var(--border) }

header { display: flex; align-items: center; justify-content: space-between }
h2 { margin: 0; font-size: 1.05rem }

.classes { display: grid; gap: 0.6rem; outline: none }
.offers { display: flex; flex-wrap: wrap; gap: 0.4rem }
