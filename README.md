# plotrules

Shows what draft building rules would allow on sample plots.
