# Needles Through Moth Cards

A command that identifies moths by pushing simulated needles through a million edge-notched cards.
