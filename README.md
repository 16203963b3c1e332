# Sallen-Key Value Finder
A library for Rust programs that finds standard resistor and capacitor values for a unity-gain
Sallen-Key low-pass filter.
