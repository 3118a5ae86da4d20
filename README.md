# beamlink

A directional radio link for a wireless headset. It's being built: see SPEC.md and NOTES.md.
