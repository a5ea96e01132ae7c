# overnight

Simulates a bank's overnight batch on servers that fail. SPEC.md describes it.
