section.card { margin-block: 0 2rem }
