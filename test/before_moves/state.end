
1834139919 9746 21 2 5080
