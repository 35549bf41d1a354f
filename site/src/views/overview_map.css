.overview { gap: 0.25rem }
.scroller { display: grid; flex: 1; align-items: center; overflow-x: auto }
.scroller.partial { opacity: 0.55 }
svg { width: 100%; min-width: 34rem; height: auto }
.placeholder { display: grid; flex: 1; place-items: center; min-height: 10rem; margin: 0; color: var(--muted-foreground); text-align: center }
.caption { margin: 0; text-align: center }

.ribbon { fill: none; stroke: var(--tone-mark); opacity: 0.6; transition: opacity 150ms, stroke 150ms }
.ribbon.tone-waiting { opacity: 0.85 }
.ribbon.from-excluded { stroke-dasharray: 7 3 }
.ribbon.tone-outside { stroke-width: 1.5; stroke-dasharray: none }
.ribbon.faded { opacity: 0.1 }

.block rect { fill: var(--tone-mark); transition: fill 150ms }
.block text { fill: var(--tone); font: 600 12px var(--mono); dominant-baseline: central; cursor: default }
.block.tone-outside text { font-weight: 400 }
.new_side text { text-anchor: end }
