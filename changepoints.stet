// Samples the ways to cut a series into pieces when the number of pieces is unknown.

pub module
