
628479115 8419 5 2 3896
