// Finds resistors and capacitors that can be bought for a unity-gain Sallen-Key low-pass filter.
