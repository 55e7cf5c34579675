# Schema registry
A TCP server that keeps the versions of each subject's schema. SPEC.md describes it.
