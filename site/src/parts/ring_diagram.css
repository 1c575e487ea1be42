.ring-diagram { display: block; width: 100%; max-width: 15.5rem; margin-inline: auto }
text { text-anchor: middle; dominant-baseline: central }
.caption { font: italic 15px var(--font-heading); fill: var(--muted-foreground) }

.delivery { color: var(--thread) }
.delivery.done { color: var(--primary) }
.track { fill: none; stroke: currentColor; stroke-width: 3; stroke-linecap: round; stroke-dasharray: 1 7 }
.done .track { stroke-dasharray: none }
.arrowhead { fill: currentColor }
.parcel circle { fill: var(--card); stroke: currentColor; stroke-width: 1.5 }
.parcel text { font-size: 21px }

.person circle { fill: var(--card); stroke: var(--foreground); stroke-width: 1.5; transition: fill 0.25s }
.person text { font-size: 14px; font-weight: 600; fill: var(--foreground) }
.person text.long { font-size: 10.5px }
.agreed circle { fill: var(--primary); stroke: var(--primary) }
.agreed text { fill: var(--primary-foreground) }
