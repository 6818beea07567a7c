# Bolt Tightening Controller

A TCP server that plays an electric wrench and its controller. SPEC.md says what it's for.
