// A driver for a ring of smoke detectors.

pub module
