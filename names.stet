// Says which names stand for the same line.
