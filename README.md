# Molds and Masters

An HTTP service on Postgres for a creature workshop. It follows sculptures through their molds and
casts, and finds the quickest way to remake a damaged piece.
