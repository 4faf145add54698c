.map { display: block; width: 100%; border-radius: 3px 3px 0 0 }
.scheme { fill: var(--who); fill-opacity: 0.17; stroke: var(--who); stroke-width: 3; transition: r 0.7s ease-out }
.flag { fill: var(--who); stroke: var(--ink); stroke-width: 2; stroke-linejoin: round }
text { fill: var(--ink); stroke: var(--paper); stroke-width: 5; stroke-linejoin: round; paint-order: stroke; font-size: 25px; font-style: italic; text-anchor: middle }

.route { fill: none; stroke: var(--secret); stroke-width: 4 }
.route polyline { stroke-width: 7; stroke-linecap: round; stroke-dasharray: 0 14 }
