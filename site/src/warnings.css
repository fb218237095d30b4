.cost { display: flex; gap: 0.5rem; padding: 0.5rem 0.6rem; font-size: 0.82rem; overflow-wrap: anywhere }
.cost a { color: inherit; font-weight: 600; text-decoration: underline }
