
3586941546 48213 81 2 4144
