# taut

A Stet package that pulls a path taut among pegs without letting it jump over any, and decides
whether two paths pass the pegs in equivalent ways.
