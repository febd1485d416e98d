.briefing { display: grid; gap: .4rem; padding: .75rem; border-radius: var(--radius); background: var(--muted); overflow-wrap: anywhere }
.outcomes { display: grid; gap: .5rem; grid-template-columns: repeat(auto-fit, minmax(13rem, 1fr)) }
.outcomes label { width: auto; padding: .6rem .75rem; border: 1px solid var(--border); border-radius: var(--radius); cursor: pointer }
.outcomes label:has(:checked) { border-color: var(--primary); box-shadow: 0 0 0 1px var(--primary) }
