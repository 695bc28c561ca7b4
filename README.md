# Runbooks With a Way Back

An HTTP service that publishes emergency procedures only after checking that someone can recover
from a failure at each step. SPEC.md is the brief, and NOTES.md has the rules.
