# Segmented claim phrase index

Stores fact checkers' claims and searches them, as SPEC.md describes.
