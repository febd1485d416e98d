.heirs { display: flex; flex-wrap: wrap; gap: .4rem; align-items: center }
.heirs > div { display: grid; flex: 1 1 10rem }
.heirs .badge { font-size: inherit; white-space: normal; overflow-wrap: anywhere }
