ul { display: grid; gap: .35rem; margin: 0; padding: 0; list-style: none }
li { display: flex; align-items: center }
