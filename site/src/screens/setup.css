.setup { display: grid; grid-template-columns: repeat(auto-fit, minmax(min(100%, 20rem), 1fr)); gap: 2rem 3rem; align-items: start }

.instruments { display: grid; gap: 1.5rem }
section { display: grid; gap: .9rem }
h2 { padding-bottom: .4rem; border-bottom: 1px solid var(--line); font-size: 1.4rem }
input:not([type=checkbox]) { width: 100%; min-width: 0 }
input:invalid { border-style: dashed; border-color: var(--bright) }
small { color: var(--soft) }

.field { display: grid; gap: .3rem }
.pair { display: grid; grid-template-columns: 1fr 1fr; gap: .9rem; align-items: start }

.optics { display: flex; gap: .4rem }
.optics button { flex: 1 1 auto; padding-inline: .5rem; font-size: .85rem }

.heights { display: grid; grid-template-columns: repeat(4, 1fr); gap: .6rem }
.skyline { --pin-size: 68px; justify-self: center; width: min(100%, 22rem) }
