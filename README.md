# Shelfwatch

An HTTP service on Postgres that spots products a store believes it has, but has stopped selling.
SPEC.md describes it, and NOTES.md lists its rules.
