
758455189 10349 9 3 9002

