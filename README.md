# Crossword Setter's Workbench

A full-screen terminal program for building a crossword around your theme entries.
