# Musical Scale Inventor

Finds commas among some primes, and scales and chord loops that erase them.
