select, input { width: 100% }
figure { --spark-width: 100%; --spark-height: 120px; --spark-dot: 4.5px; margin: 0 }
figcaption { margin-top: 0.5rem; color: var(--muted-foreground) }
b { display: block; color: var(--foreground); font-size: 1rem }
