
1266476521 19017 32 2 5008
