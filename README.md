# Pasta Silo Router

A library that a pasta plant's C supervisor calls. It routes pasta from dryers into silos and on to
packing machines. SPEC.md is the brief, and NOTES.md has the rules.
