72 10 95
