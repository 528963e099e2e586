# Billboards by the Fortnight

An HTTP service that books sets of billboards for advertising campaigns. SPEC.md is the brief, and NOTES.md has the rules.
