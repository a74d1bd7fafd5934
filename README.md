# Personal radio

An HTTP service that chooses a listener's next track from their skips and completed plays.
