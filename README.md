# Small Crowd Statistics Guard
Collects anonymous app reports, and publishes weekly usage tables in which small groups are merged or hidden. SPEC.md describes it.
