# From Copies to Parity

Simulated storage nodes turn cold triplicated blocks into parity groups. See SPEC.md.
