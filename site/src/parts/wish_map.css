.wish-map { display: block; width: 100% }

/* This leaves room for the zoom buttons. */
@media (max-width: 44rem) { .wish-map { padding-bottom: 3rem } }

text { dominant-baseline: central }

[data-standing="waiting"] { color: var(--input) }
[data-standing="proposed"] { color: var(--thread) }
[data-standing="in_ring"] { color: var(--primary-text) }

.wish { transition: opacity 0.2s }
.line { fill: none; stroke: currentColor; stroke-width: 2.6 }
.head { fill: currentColor }
.wish[data-standing="waiting"] .line { stroke-width: 1.2 }
.wish[data-standing="proposed"] .line { stroke-dasharray: 1 5; stroke-linecap: round }
.has-selection .wish:not(.lit) { opacity: 0.15 }
.wish.lit[data-standing="waiting"] { color: var(--foreground) }

.node { cursor: pointer; outline: none }
.node circle { fill: var(--card); stroke: currentColor; stroke-width: 2 }
.node:is(:hover, :focus-visible, [aria-pressed="true"]) circle { fill: var(--selected); stroke: var(--foreground); stroke-width: 3.5 }
.emoji { font-size: 23px; text-anchor: middle; fill: var(--foreground) }
.name { font-size: 13px; font-weight: 600; fill: var(--foreground) }
.owner { font-size: 12px; fill: var(--muted-foreground) }
