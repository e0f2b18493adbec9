# Ready to Deploy

An HTTP service that books a relief worker's predeparture appointments. SPEC.md says what it's for,
and NOTES.md has the rules.
