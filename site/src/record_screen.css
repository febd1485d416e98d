.draft { margin-inline-end: .4em; padding: .1em .5em; border: 2px solid; color: var(--foreground); font-size: 1.15rem; letter-spacing: .06em }
.approval { margin-block-start: .6rem; color: var(--foreground); overflow-wrap: anywhere }
h3 { break-after: avoid }
li { align-items: baseline; break-inside: avoid }
.share { max-width: 50%; text-align: end }
