address { max-width: 3.75in; padding-block-end: 1.5rem; font-style: normal; white-space: pre-line; overflow-wrap: anywhere }
hgroup, .answer { overflow-wrap: anywhere }
.answer { padding-block-start: 1rem; border-top: 1px solid var(--border); break-inside: avoid }
.answer p { margin-block: 0 }
.box { display: inline-block; width: 1.1em; height: 1.1em; margin-inline-end: .6em; border: 1.5px solid; vertical-align: text-bottom }
.signing { display: grid; gap: 2rem; grid-template-columns: 2fr 1fr; padding-block-start: 2.5rem }
.signing span { padding-block-start: .25rem; border-top: 1px solid }
