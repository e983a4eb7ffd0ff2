
2462919345 34925 31 3 12766
