.cards { display: grid; grid-template-columns: repeat(auto-fill, minmax(min(20rem, 100%), 1fr)); gap: 1rem; padding: 0; list-style: none }
.exercise-card { position: relative; display: flex; flex-direction: column; gap: .6rem; overflow: hidden; margin: 0; padding-top: 1.6rem }
.exercise-card:hover { border-color: var(--input) }

/* An open exercise wears the gate's stripes. */
.exercise-card::before { content: ""; position: absolute; inset: 0 0 auto; height: .5rem; background: var(--accent) }
.is-open::before { background: var(--stripes) }

/* The title's link covers the whole card. */
.exercise-card a { color: inherit; text-decoration: none }
.exercise-card a::after { content: ""; position: absolute; inset: 0 }

.excerpt { display: -webkit-box; -webkit-box-orient: vertical; -webkit-line-clamp: 3; overflow: hidden; margin: 0; overflow-wrap: anywhere }
footer { justify-content: start; margin-top: auto; padding-top: .4rem }
.summary { color: var(--muted-foreground) }
