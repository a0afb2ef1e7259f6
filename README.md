# Break lanes
Plans a contact center's breaks on the terminal, and checks that every language line stays covered.
