# soundkeys
Rewrites names into phonetic keys, by contextual rules that may branch. SPEC.md describes it.
