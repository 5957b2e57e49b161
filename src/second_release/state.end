
3427627120 28390 48 2 4763
