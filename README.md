# recut

Compares an animated episode's latest edit with the frames that each department has finished.
