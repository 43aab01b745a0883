# Rainfall forecast file sets

An HTTP service that assembles a seasonal outlook's input files from staggered model runs. SPEC.md
describes it, and NOTES.md has its rules.
