72 100 95
