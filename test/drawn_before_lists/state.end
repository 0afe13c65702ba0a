
3474362729 34123 60 2 5409
