# Stake radio relay log

A UDP server that takes ablation stake readings from field radios, and ignores duplicates.
