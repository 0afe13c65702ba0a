form { max-width: none }
section.card { margin-block: 1rem 2rem }
