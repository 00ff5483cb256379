# Song splits

A library that redistributes past streaming royalties after a song's ownership is corrected, with a
small command that drives it. SPEC.md is the brief, and NOTES.md has the rules.
