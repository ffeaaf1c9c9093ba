# The old generator needs no packages.
# files: legacy/old_pairwise.py
