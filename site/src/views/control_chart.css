.chart {
  padding: 1.9rem 2.75rem 1.9rem 4.25rem;
  background: var(--paper);
  user-select: none;
}

.own { padding-left: max(4.25rem, var(--all-labels) * 7.4px + 1.25rem) }

.plot { position: relative; height: clamp(300px, 100dvh - 390px - var(--extra-rows, 0px), 560px) }
svg { display: block; width: 100%; height: 100%; overflow: visible }
text { fill: var(--muted-foreground); font: 12px var(--font-figures) }

.zone { fill: light-dark(#2f8f6b0b, #6fd6ae09) }
.column { stroke: var(--pen); opacity: 0.06 }
.count { text-anchor: middle; opacity: 0.55 }
.count.reached { fill: var(--pen); opacity: 1 }

.level line { stroke: var(--pen); stroke-dasharray: 2 4; opacity: 0.45 }
.level text { dominant-baseline: central }
.level .figure { text-anchor: end }
.center line { stroke-dasharray: none; stroke-width: 1.5; opacity: 0.7 }
.center text { fill: var(--pen); font-weight: 700 }
.limit line { stroke: var(--signal); stroke-dasharray: 9 5; stroke-width: 1.5; opacity: 1 }
.limit text { fill: var(--signal); font-weight: 700 }

.trace line { stroke: var(--pen); stroke-width: 1.75; stroke-dasharray: 1; animation: draw 0.18s linear }
.dot { fill: var(--pen); animation: land 0.3s ease-out }

@keyframes draw { from { stroke-dashoffset: 1 } }
@keyframes land { from { r: 12px; opacity: 0 } }

@media (max-width: 640px) {
  .chart { padding-inline: 0.4rem 2rem }
  .plot { height: 320px }
  .figure, .count.minor { display: none }
  .own { padding-left: calc(var(--main-labels) * 6.8px + 0.75rem) }
  .own .limit .figure, .own .center .figure { display: inline }
  .dot { r: 3.5px }
  text { font-size: 11px }
}
