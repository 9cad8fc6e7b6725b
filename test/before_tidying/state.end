
2136359295 8847 19 2 5287
