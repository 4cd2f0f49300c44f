# Notes

## Open questions
SPEC.md is a brief, so these were decided without the owner.
- **What does the model deliver?** One NumPy `.npy` grid for each field of each hour. GRIB or NetCDF has to be converted first.
- **Does a run start at hour 0 or hour 1?** At hour 1, with rain totals counted from zero at the run's start. Hour 0 has no rain of its own, so it's never published.
- **Do past hours stay in the view?** No. A view begins at the first hour of its newest run.
- **May a field have gaps?** No. NaN is taken for a model that blew up, so a masked field needs a fill value.
- **Who empties the inbox?** Whoever fills it. The publisher only reads there, and prunes only its own copies.

## Rules that must always hold
1. I get the new run as far as it's unbroken, and older runs beyond that.
2. Every hour that I see has all its fields, checked, and all from one run.
3. An hour never goes back to an older run.
4. An hour's rain is never the difference between totals of different runs.
5. No file of a retained view is ever pruned.
6. I see a whole view, the old one or the new one, even after a crash or a power cut, and a restart finishes the work.
