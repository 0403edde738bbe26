library QUAY Quayside Public Library
style compact, years

# Shelf check, spring 2008.
JES: v.1-6 (1990-1995) [annex],v.8 (1997) [water damaged]
