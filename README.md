# chains
Learns which symbols follow which from examples, and draws new sequences that meet demands on their
length, their positions and their endings.
