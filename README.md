# Telescope subarray setup

A TCP console that takes groups of radio dishes from assignment through configuration to scanning.
