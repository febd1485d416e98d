
1766163992 8905 15 2 5682
