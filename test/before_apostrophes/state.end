
3897972634 17705 42 2 4718
