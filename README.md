# fitting-room

Tries cheap hash functions on your real keys. SPEC.md says what it's for.
