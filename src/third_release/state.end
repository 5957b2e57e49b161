
3547969103 32693 53 2 5008
