
1440747645 6704 10 2 4497
