
260893613 9433 17 2 6442
