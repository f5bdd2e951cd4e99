// Measures cut and fill between an existing and a proposed ground surface.
