# addup
Matches groups from one list of amounts with groups from another that have the same total. SPEC.md describes it.
