ul { display: grid; grid-template-columns: repeat(auto-fill, minmax(min(16rem, 100%), 1fr)); gap: .75rem; margin: 0; padding: 0; list-style: none }
.example { display: flex; flex-direction: column; gap: .5rem; padding: .75rem .9rem; border: 1px solid var(--border); border-radius: var(--radius); background: var(--card) }
.example p { margin: 0; overflow-wrap: anywhere }
.example .check { display: flex; align-items: center; gap: .35rem; margin-top: auto; padding-top: .5rem; border-top: 1px dashed var(--border); color: var(--success); font-weight: 500 }
.wrong { border-color: var(--destructive) }
.wrong .check { color: var(--destructive) }
.untried .check { color: var(--muted-foreground) }
