
2403019550 8652 11 2 3732
