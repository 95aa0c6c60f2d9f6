# Tree Without a Log

An ordered index for simulated persistent memory, as SPEC.md describes. It's being built.
