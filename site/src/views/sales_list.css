details { margin: 0; }
ul { margin: 0.5rem 0 0; padding: 0; list-style: none; font-size: 0.82rem; }
li { margin: 0; }
