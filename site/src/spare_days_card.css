form { max-width: none }
section.card { margin-block: 1rem 2rem }

/* Wide enough to give the largest free stretch that a day can have. */
form { --offer-width: min(16rem, 100%) }
