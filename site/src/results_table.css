.trail { display: inline-flex; flex-wrap: wrap; align-items: end; gap: 3px; max-width: 20rem; vertical-align: middle }
.legend { display: flex; flex-wrap: wrap; gap: .4rem 1.25rem; max-width: none }
.legend span { display: inline-flex; align-items: center; gap: .4rem }

/* The marks differ in shape as well as in color. */
i { display: inline-block; width: .6rem; height: 1rem; border-radius: 2px }
.mark-wrongly_accepted { background: var(--destructive) }
.mark-other_mistake { height: .55rem; background: var(--warning-mark) }
.mark-right { width: 1rem; border-radius: 50%; background: var(--success-mark) }
