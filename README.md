# Checkout That Remembers

An HTTP checkout service, written in Stet. SPEC.md says what it's for.
