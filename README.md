# smoke_loop

A driver for a simulated ring of smoke detectors, as a Stet package. SPEC.md says what it's for.
