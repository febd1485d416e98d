.lease-cards { display: grid; gap: 1rem; grid-template-columns: repeat(auto-fill, minmax(min(100%, 19rem), 1fr)); padding: 0; list-style: none }
.lease-card { --bar-height: 1rem; position: relative; display: grid; gap: .6rem; grid-template-rows: 1fr; overflow-wrap: anywhere }
.lease-card:hover { border-color: var(--primary) }
.lease-card > div:first-child { margin-block-end: .6rem }
h3 { margin-block: .6rem .15rem; font-family: var(--font-heading); font-size: 1.35rem }
h3 a { color: inherit; text-decoration: none }

/* The whole card is the link. */
h3 a::after { content: ""; position: absolute; inset: 0; z-index: 1 }
.figures { display: flex; flex-wrap: wrap; justify-content: space-between; column-gap: 1rem }
