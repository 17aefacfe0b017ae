ul { display: grid; margin: 0; padding: 0; list-style: none }
footer { display: flex; flex-wrap: wrap; align-items: center; gap: 0.5rem 1rem }
section:focus { outline: none }
section { scroll-margin-top: 1rem }
