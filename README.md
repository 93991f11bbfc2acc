# corefit

Predicts the size of crash dumps on Linux, and chooses contents that fit a disk budget.
