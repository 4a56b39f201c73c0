# patterntree
An index of tree patterns, as SPEC.md describes.
