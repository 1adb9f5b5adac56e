# Notes

## Open questions
- The spec doesn't say how good a fit has to be. `fit` reports its error and always saves the model, however poor.
- "Damaged" is taken to mean damaged by accident. Someone who edits a model and its checksum to match gets a different cloud.

## Rules that must always hold
1. The hand-derived gradients agree with finite differences, even where corners collide in a table.
2. A saved model reloads to give exactly the same densities.
3. A damaged model file is refused.
4. A model renders the same picture on any number of threads.
5. The error that `fit` reports is measured on points that it never trained on.
6. A failed or interrupted command never costs me my description, or the model or picture that I had.
