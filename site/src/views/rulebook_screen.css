.odds { display: flex; flex-wrap: wrap; align-items: center; gap: 0.75rem 1.5rem }
.odds p { flex: 1 1 20rem; margin: 0; color: var(--muted-foreground) }
.odds strong { display: block; color: var(--foreground); font-size: 1.05rem }

.hundred { display: grid; grid-auto-flow: column; grid-template-rows: repeat(5, 10px); gap: 3px }
.hundred i { width: 10px; border-radius: 2px; background: var(--accent); transition: background 0.3s }
.hundred .hit { background: var(--signal) }

.listings {
  display: grid;
  grid-template-columns: repeat(auto-fill, minmax(17rem, 1fr));
  gap: 1rem;
  margin: 0;
  padding: 0;
  outline: none;
}

.listing { display: flex; flex-direction: column; gap: 0.6rem; margin: 0; padding: 0.85rem 1rem 0.5rem }
.listing label { display: flex; align-items: center; justify-content: space-between; cursor: pointer }
.listing h3 { margin: 0; font-size: 1.05rem }
.listing p { flex: 1; margin: 0; color: var(--muted-foreground); font-size: 0.85rem }
.listing b { display: block; color: var(--foreground); font-size: 0.9rem }
.listing footer { display: flex; align-items: center; gap: 0.15rem }
.listing small { flex: 1; color: var(--muted-foreground) }

.picture { --spark-width: 100%; --spark-height: 84px; --spark-dot: 4px }
.off { border-style: dashed; border-color: var(--input); background: none }
.off .picture { filter: grayscale(1); opacity: 0.55 }
