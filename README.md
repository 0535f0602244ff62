# collapse

A Stet package that fills a grid with weighted tiles, so that touching sides agree. SPEC.md describes it.
