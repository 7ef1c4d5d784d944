
3724227767 11577 22 2 5457
