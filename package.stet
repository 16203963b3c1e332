stet 55

// The caller names the tables, so they may be anywhere.
limits
  may read anything
