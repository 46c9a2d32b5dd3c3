// Rewrites names into phonetic keys, so that a name can be found by someone who has only heard it.

pub module
