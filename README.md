# Roll the Die Home

A maker of mazes for a real die, tipped from square to square. SPEC.md has the brief.
