
1933326764 14303 24 2 5206
