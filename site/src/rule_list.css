ol { margin: 0; padding: 0; list-style: none }
li { display: flex; align-items: center; gap: .6rem; max-width: none; margin: 0; padding: .45rem .5rem; border-top: 1px solid var(--border) }
.tags { flex: 1 }
.added { background: var(--selected) }
.added small { color: var(--primary-text); font-weight: 600 }
.removed { color: var(--muted-foreground); filter: grayscale(1) }
.removed .tags, .removed .tag { text-decoration: line-through }
.removed .rule-number { background: none; color: inherit }
