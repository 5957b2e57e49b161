
2563092180 48944 85 2 4650
