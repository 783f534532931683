// Ice and wind on a row of power line spans.
