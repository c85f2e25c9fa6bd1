# Study Amendment Review

An HTTP service that routes changes to driving simulator studies by their total drift from the last full ethics review.
