# Telescope Mosaic Depth Planner

Adds up exposure over shifted copies of a gapped camera layout, and chooses further shifts that fill
the thinly covered sky.
