svg {
  flex: none;
  display: block;
  width: var(--spark-width, 96px);
  height: var(--spark-height, 52px);
  padding: 2px 4px;
  border: 1px solid var(--border);
  border-radius: 6px;
  background: var(--paper);
}

line { stroke: var(--pen); stroke-width: 1.1 }
.center { opacity: 0.35 }
.level { stroke: var(--signal); stroke-dasharray: 3 3; opacity: 0.55 }
circle { fill: var(--signal); r: var(--spark-dot, 2.75px) }
