# aircheck

Scans a radio station's raw recorded output for dead air, stuck buffers, clipping and stereo
channels that cancel each other on a single speaker.
