
3329878070 11707 25 2 5035
