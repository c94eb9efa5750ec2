# Pull, Fold and Serve

A number-building duel for the terminal, as SPEC.md describes.
